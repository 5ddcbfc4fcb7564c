// Puts what happens in the stream into words.
import ../rules/patterns { Refusal }
import ../rules/rod { Rod }
import ../stream/day { Hour }
import ../stream/habitat { Habitat, Setting }
import ../stream/traces { Fate, News }
import ../stream/trout { Trout }

// There are three names for each badge, so no two trout in the stream share one.
const names: List<Text> = [
  "Bramble", "Duchess", "Marl", "Sorrel", "Vicar", "Tansy", "Pip", "Cress", "Wisp", "Fidget",
  "Alder", "Bracken", "Comfrey", "Dapple", "Ember", "Flint", "Gorse", "Hazel", "Izaak", "Juniper",
  "Kettle", "Lark", "Mallow", "Nettle", "Osier", "Pebble", "Quill", "Rush", "Sloe", "Teasel",
  "Umber", "Vetch", "Willow", "Yarrow", "Admiral", "Burdock", "Clover", "Dipper", "Elver",
]

pub fn name_of(trout: Int) -> Text { names[trout.floor_mod(names.size)] }

pub table place_of(setting: Setting) -> Str {
  :behind_boot  => "behind the boot"
  :behind_stone => "behind a stone"
  :by_bank      => "by the bank"
  :midstream    => "in midstream"
}

pub table hatch_of(hour: Hour) -> Str {
  :morning   => "Morning: olives are hatching"
  :afternoon => "Afternoon: the mayfly are up"
  :evening   => "Evening: the sedges rise"
  :night     => "Night: little but midges"
}

pub table reason_for(refusal: Refusal) -> Str {
  :startled      => "Refuses the fly: that cast landed too close."
  :hooked_before => "Refuses the fly: that pattern has hooked it before."
  :not_hatching  => "Refuses the fly: it isn't what's hatching."
}

pub table name_of_fate(fate: Fate) -> Str {
  :in_net   => "in the net"
  :released => "released"
  :kept     => "kept"
}

// `trout` is the one whose story it is.
pub data Story { trout: Int, text: Text }

pub fn story_of(news: News) -> Story {
  (trout, rest) = match news {
    :settled(trout, setting) => (trout, "settles {place_of(setting)}.")
    :ousted(winner, loser, setting) => (winner, "turns {name_of(loser)} out, {place_of(setting)}.")
    :yielded(trout, holder, _) => (trout, "sizes up {name_of(holder)}, and backs off.")
    :arrived(trout, length) => (trout, "arrives from upstream, {length} cm long.")
    :left(trout, :hungry) => (trout, "goes hungry, and drops downstream.")
    :left(trout, :crowded_out) => (trout, "finds no room, and drops downstream.")
    :left(trout, :spawning) => (trout, "heads upstream to spawn.")
    :hooked(trout, pattern) => (trout, "is hooked on the {pattern.name} pattern.")
    :escaped(trout, :broke_line) => (trout, "breaks the line, and gets away.")
    :escaped(trout, :threw_hook) => (trout, "throws the hook, and gets away.")
    :released(trout) => (trout, "is released from the net.")
    :returned(trout, setting) => (trout, "is back in its lie {place_of(setting)}.")
    :kept(trout) => (trout, "is kept by the angler.")
  }

  Story { trout, text: "{name_of(trout)} {rest}" }
}

// Where a trout lives, in a word or three.
pub fn address_of(trout: Trout, habitat: Habitat) -> Text {
  home = habitat.home_of(trout.id) else return "nowhere"
  place_of(habitat.setting_of(home.at))
}

pub fn doing_of(trout: Trout, habitat: Habitat, rod: Rod) -> Text {
  looking = "Looking for somewhere to rest."
  match trout.activity {
    :hooked(_) if rod.stage is :netted(_, _) => "Lying in the net."
    :hooked(_) => "Fighting the line."
    :chasing(_) if rod.trout() == trout.id => "Mouthing the angler's fly."
    :going_back(visit) if habitat.lie(visit.lie) is some(lie) =>
      "Going back to its lie {place_of(habitat.setting_of(lie.at))}."
    :going_back(_) => looking  // Its lie has only just gone.
    :resting | :visiting(_) if habitat.home_of(trout.id) is none => looking
    :resting => "Holding a lie {address_of(trout, habitat)}, and watching the current."
    :chasing(chase) if chase.dart.chance.prey is :fly(_) =>
      "Spending {chase.dart.cost} on a dart, for a fly that seems worth {chase.dart.chance.worth}."
    :chasing(chase) =>
      "Spending {chase.dart.cost} on a dart, for an insect worth {chase.dart.chance.worth}."
    :visiting(_) => "Trying another lie, to see if it's better."
    :leaving(:spawning) => "Heading upstream to spawn."
    :leaving(_) => "Dropping downstream, to try its luck elsewhere."
  }
}

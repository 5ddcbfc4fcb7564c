// All that the page says about the stream at one moment.
import fields
import shading { Vec2 }
import ../picture/viewport { Viewport }
import ../rules/ledger { Ledger }
import ../stream/day { Hour }
import ../stream/habitat { Habitat }
import ../stream/lies
import ../stream/life
import ../stream/obstacles { Kind }
import ../stream/stream { Stream }
import ../stream/traces { Landing }
import ../stream/trout { Trout }
import ./layout { Layout }
import ./words { Story }

// What the page says about one trout, on its card and in its row of the pecking order.
pub data Profile {
  id: Int,
  name: Text,
  length: Int,
  reserve: Int,
  full_reserve: Int,
  meals: Int,
  address: Text,
  doing: Text,
  refusal: Text?,
}

pub Profile is fields.Fields

// A trout that was landed. `rank` is 0 for the newest.
pub data Catch { rank: Int, name: Text, length: Int, pattern: Text, address: Text, fate: Text }

pub Catch is fields.Fields

// One line of the accounts.
pub data Entry { label: Text, units: Int }

// `profit` is the energy that a trout of middling size would gain each second at a lie.
pub data Tag { key lie: Int, in_window: Vec2, profit: Int, is_vacant: Bool }

// Where to take hold of an obstacle that's behind the toolbar.
pub data Handle { key obstacle: Int, kind: Kind, in_window: Vec2 }

// `stories` and `catches` have the newest first.
pub data Report {
  hour: Hour,
  stories: List<Story>,
  trout: List<Profile>,
  catches: List<Catch>,
  tags: List<Tag>,
  handles: List<Handle>,
  income: List<Entry>,
  outgoings: List<Entry>,
}

pub fn Report.new(stream: Stream, layout: Layout) -> Report {
  // A visitor is never told about the lies of a current that has since changed.
  proved require stream.habitat.is_surveyed()

  // The two sides of the accounts that a visitor reads always agree.
  claim result.income.sum(entry => entry.units) == result.outgoings.sum(entry => entry.units)

  news = stream.traces.news
  Report {
    hour: stream.hour(),
    stories: news[max(news.size - 3, 0)..].reversed().map(words.story_of),
    trout: stream.trout.map(trout => Profile(trout, stream)),
    catches: catches_of(stream.traces.landings),
    tags: tags_of(stream.habitat, layout.viewport()),
    handles: handles_of(stream.habitat, layout),
    income: income_of(stream.ledger),
    outgoings: outgoings_of(stream.ledger),
  }
}

fn catches_of(landings: [Landing]) -> List<Catch> {
  List.filled_by(landings.size, rank => {
    landing = landings[rank]
    Catch {
      rank,
      name: words.name_of(landing.trout),
      length: landing.length,
      pattern: landing.pattern.name,
      address: words.place_of(landing.setting),
      fate: words.name_of_fate(landing.fate),
    }
  })
}

fn tags_of(habitat: Habitat, viewport: Viewport) -> List<Tag> {
  habitat.lies.map(lie => Tag {
    lie: lie.id,
    in_window: viewport.in_window(lie.at),
    profit: lie.profit(lies.middling_length, lie.food).round().to_int_clamped(),
    is_vacant: habitat.tenancy.holder(lie.id) is none,
  })
}

fn handles_of(habitat: Habitat, layout: Layout) -> List<Handle> {
  layout.handles(habitat.obstacles).map(handle => Handle {
    obstacle: handle.id,
    kind: handle.kind,
    in_window: layout.viewport().in_window(handle.at),
  })
}

fn income_of(ledger: Ledger) -> List<Entry> {
  [
    Entry { label: "As insects", units: ledger.drift.arrived },
    Entry { label: "With new trout", units: ledger.brought },
  ]
}

fn outgoings_of(ledger: Ledger) -> List<Entry> {
  [
    Entry { label: "Still adrift", units: ledger.drift.adrift() },
    Entry { label: "Washed away", units: ledger.drift.washed_away },
    Entry { label: "In the trout", units: ledger.in_trout() },
    Entry { label: "Spent swimming", units: ledger.swimming },
    Entry { label: "Spent darting", units: ledger.darting },
    Entry { label: "Spent growing", units: ledger.growing },
    Entry { label: "Fighting the line", units: ledger.fighting },
    Entry { label: "Left with trout", units: ledger.carried_off },
    Entry { label: "Kept by the angler", units: ledger.kept },
  ]
}

fn Profile.new(trout: Trout, stream: Stream) -> Profile {
  refusal = if stream.rod.fly() is some(fly) {
    trout.refusal(fly, stream.hour().hatch)
  } else {
    none
  }

  Profile {
    id: trout.id,
    name: words.name_of(trout.id),
    length: trout.length,
    reserve: stream.ledger.reserve(trout.id),
    full_reserve: life.full_reserve(trout.length),
    meals: trout.meals,
    address: words.address_of(trout, stream.habitat),
    doing: words.doing_of(trout, stream.habitat, stream.rod),
    refusal: refusal.map(reason => Text(words.reason_for(reason))),
  }
}

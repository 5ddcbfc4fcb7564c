// The marks that events leave for a watcher to see. Nothing in the stream depends on them.
import shading { Vec2 }
import ../rules/fight { Escape }
import ../rules/patterns { Pattern }
import ./habitat { Habitat, Setting }
import ./petals { Petal }
import ./trout { Farewell }

pub const petal_seconds: F32 = 100
const track_seconds: F32 = 14
const most_news = 30
const most_landings = 20

// A ring spreads when something breaks the surface. `size` is the radius that it will reach, and
// `age` runs from 0 to 1.
pub data Ring { at: Vec2, size: F32, age: F32 = 0 }

// A trout with no lie leaves a line of these behind it. `age` runs from 0 to 1.
pub data Track { trout: Int, at: Vec2, heading: Vec2, age: F32 = 0 }

pub type News =
  | settled(trout: Int, setting: Setting)
  | ousted(winner: Int, loser: Int, setting: Setting)
  | yielded(trout: Int, holder: Int, setting: Setting)
  | arrived(trout: Int, length: Int)
  | left(trout: Int, farewell: Farewell)
  | hooked(trout: Int, pattern: Pattern)
  | escaped(trout: Int, escape: Escape)
  | released(trout: Int)
  | returned(trout: Int, setting: Setting)
  | kept(trout: Int)

pub type Fate = in_net | released | kept

// A trout that was landed. `setting` is where its lie was.
pub data Landing {
  trout: Int,
  length: Int,
  pattern: Pattern,
  setting: Setting,
  fate: Fate = :in_net,
}

// `news` has the latest events, with the newest last. `landings` has the newest first.
pub data Traces {
  rings: List<Ring> = [],
  petals: List<Petal> = [],
  tracks: List<Track> = [],
  news: List<News> = [],
  landings: List<Landing> = [],
}

pub fn Traces.tell(edit self, news: News) {
  @news.push(news)
  if @news.size > most_news { _ = @news.remove(0) }
}

pub fn Traces.record(edit self, landing: Landing) {
  @landings.insert(0, landing)
  if @landings.size > most_landings { _ = @landings.pop() }
}

// The trout that's in the net is always the latest to have been landed.
pub fn Traces.record_fate(edit self, fate: Fate) { @landings[0].fate = fate }

pub fn Traces.splash(edit self, at: Vec2, size: F32) { @rings.push(Ring { at, size }) }

pub fn Traces.fade(edit self, habitat: Habitat, seconds: F32) {
  for edit ring in @rings {
    ring.at += habitat.current.velocity(ring.at) * (seconds * 0.5)
    ring.age += seconds / (0.6 + ring.size / 45)
  }

  // A flower soon wilts when its trout has moved away.
  for edit petal in @petals {
    is_tended = habitat.home_of(petal.trout) is some(home) and (home.at - petal.root).length() < 25
    petal.age += if is_tended { seconds } else { seconds * 7 }
  }

  for edit track in @tracks { track.age += seconds / track_seconds }
  @tracks.retain(track => track.age < 1)
  @rings.retain(ring => ring.age < 1)
  @petals.retain(petal => petal.age < petal_seconds)
}

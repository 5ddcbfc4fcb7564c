// All that the page says about the stream at one moment.
import ../stream/day { Hour }
import ../stream/life
import ../stream/stream { Stream }
import ../stream/trout { Trout }
import ./words { Story }

pub data Portrait {
  id: Int,
  name: Text,
  length: Int,
  reserve: Int,
  full_reserve: Int,
  meals: Int,
  address: Text,
  doing: Text,
}

// `stories` has the newest first.
pub data Report { hour: Hour, stories: List<Story>, trout: List<Portrait> }

pub fn Report.new(stream: Stream) -> Report {
  news = stream.traces.news
  Report {
    hour: day.hour_at(stream.time()),
    stories: news[max(news.size - 3, 0)..].reversed().map(words.story_of),
    trout: stream.trout.map(trout => Portrait(trout, stream)),
  }
}

fn Portrait.new(trout: Trout, stream: Stream) -> Portrait {
  Portrait {
    id: trout.id,
    name: words.name_of(trout.id),
    length: trout.length,
    reserve: stream.ledger.reserve(trout.id),
    full_reserve: life.full_reserve(trout.length),
    meals: trout.meals,
    address: words.address_of(trout, stream.habitat),
    doing: words.doing_of(trout, stream.habitat),
  }
}

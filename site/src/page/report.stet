// All that the page says about the stream at one moment.
import fields
import ../rules/ledger { Ledger }
import ../stream/day { Hour }
import ../stream/life
import ../stream/stream { Stream }
import ../stream/trout { Trout }
import ./words { Story }

pub data Portrait {
  id: Int,
  name: Text,
  length: Int,
  reserve: Int,
  full_reserve: Int,
  meals: Int,
  address: Text,
  doing: Text,
}

pub Portrait is fields.Fields

// One line of the accounts.
pub data Entry { label: Text, units: Int }

// `stories` has the newest first.
pub data Report {
  hour: Hour,
  stories: List<Story>,
  trout: List<Portrait>,
  income: List<Entry>,
  outgoings: List<Entry>,
}

pub fn Report.new(stream: Stream) -> Report {
  news = stream.traces.news
  Report {
    hour: day.hour_at(stream.time()),
    stories: news[max(news.size - 3, 0)..].reversed().map(words.story_of),
    trout: stream.trout.map(trout => Portrait(trout, stream)),
    income: income_of(stream.ledger),
    outgoings: outgoings_of(stream.ledger),
  }
}

fn income_of(ledger: Ledger) -> List<Entry> {
  [
    Entry { label: "As insects", units: ledger.drift.arrived },
    Entry { label: "With new trout", units: ledger.brought },
  ]
}

fn outgoings_of(ledger: Ledger) -> List<Entry> {
  [
    Entry { label: "Still adrift", units: ledger.drift.adrift() },
    Entry { label: "Washed away", units: ledger.drift.washed_away },
    Entry { label: "In the trout", units: ledger.in_trout() },
    Entry { label: "Spent swimming", units: ledger.swimming },
    Entry { label: "Spent darting", units: ledger.darting },
    Entry { label: "Spent growing", units: ledger.growing },
    Entry { label: "Left with trout", units: ledger.carried_off },
  ]
}

fn Portrait.new(trout: Trout, stream: Stream) -> Portrait {
  Portrait {
    id: trout.id,
    name: words.name_of(trout.id),
    length: trout.length,
    reserve: stream.ledger.reserve(trout.id),
    full_reserve: life.full_reserve(trout.length),
    meals: trout.meals,
    address: words.address_of(trout, stream.habitat),
    doing: words.doing_of(trout, stream.habitat),
  }
}

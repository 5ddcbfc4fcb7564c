// All that the page says about the stream at one moment.
import ../stream/day { Hour }
import ../stream/stream { Stream }
import ./words { Story }

// `stories` has the newest first.
pub data Report { hour: Hour, stories: List<Story> }

pub fn Report.new(stream: Stream) -> Report {
  news = stream.traces.news
  Report {
    hour: day.hour_at(stream.time()),
    stories: news[max(news.size - 3, 0)..].reversed().map(words.story_of),
  }
}

// The corner of the page that tells what has just happened.
import ../picture/colors
import ./report { Report }
import ./words

pub view NewsFeed(report: Report) {
  <section class="news glass" aria-label="News">
    <h2>{words.hatch_of(report.hour)}</h2>
    <ol>
      for rank, story in report.stories key rank {
        <li><Dot trout={story.trout}/>{story.text}</li>
      }
    </ol>
  </section>
}

// A spot of a trout's own color.
pub view Dot(trout: Int) {
  hex = colors.hex_of(trout)

  <span class="dot" style.background-color="rgb({hex >> 16} {(hex >> 8) & 255} {hex & 255})"></span>
}

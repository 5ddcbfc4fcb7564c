// Price tags, which say what each lie is worth.
import ./report { Tag }

pub view Prices(tags: List<Tag>) {
  <ul class="prices" aria-label="What each lie is worth">
    for tag in tags {
      <li
        class.loss={tag.profit <= 0}
        class.vacant={tag.is_vacant}
        style.left="{tag.in_window.x * 100}%"
        style.top="{tag.in_window.y * 100}%"
      >
        if tag.profit > 0 { "+{tag.profit}" } else { "{tag.profit}" }
      </li>
    }
  </ul>
}

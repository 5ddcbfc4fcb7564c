// The card about the trout that's being followed.
import icons { Icon }
import ./controls
import ./layout { Corner }
import ./news { Dot }
import ./report { Profile }

pub view PortraitCard(trout: Profile, corner: Corner) {
  <section
    class="portrait glass"
    class.at-top={corner.is_top}
    class.at-right={corner.is_right}
    aria-label="The trout that you're following"
  >
    <header>
      <h2><Dot trout={trout.id}/>"{trout.name}, {trout.length} cm"</h2>
      <button class="ghost icon small" aria-label="Stop following" on.click={controls.follow(none)}>
        <Icon name={icons.x}/>
      </button>
    </header>
    <p class="doing">{trout.doing}</p>
    if trout.refusal is some(reason) { <p class="refusal">{reason}</p> }
    <p class="reserve">
      "{trout.reserve.with_commas()} energy, {trout.meals.with_noun("meal", "meals")}"
    </p>
    <progress aria-label="Energy" value={trout.reserve} max={trout.full_reserve}></progress>
    <ul class="legend">
      <li class="chase">"worth it"</li>
      <li class="costly">"too dear"</li>
      <li class="far">"too far"</li>
    </ul>
  </section>
}

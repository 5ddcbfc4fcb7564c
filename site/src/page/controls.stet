// The visitor's settings, and the bar along the bottom that changes them.
import icons { Icon }
import ../rules/drift { Species }
import ../rules/patterns { Pattern }
import ./bout { Bout, BoutPanel }
import ./hand { Tool }
import ./input

pub var tool = Tool.flies

// The rod keeps its pattern while another tool is chosen.
var pattern = Pattern.olive

pub var river_percent = 100

// Someone who has asked for less motion gets a still picture, until they press Play.
pub var is_paused = Window.matches_media("(prefers-reduced-motion: reduce)")
pub var is_fast = false
pub var shows_prices = false

// The id of the trout whose thoughts are shown.
pub var followed: Int? = none

// How many seconds pass in the stream for each real one.
pub live pace = if @is_paused { 0.0 } else if @is_fast { 4.0 } else { 1.0 }

pub fn follow(trout: Int?) { @followed = trout }

pub fn toggle_prices() { @shows_prices = not @shows_prices }

pub fn toggle_pause() { @is_paused = not @is_paused }

pub fn toggle_fast() { @is_fast = not @is_fast }

pub fn end_fast_forward() { @is_fast = false }

fn choose(choice: Tool) {
  if choice == @tool { return }
  @tool = choice
  if choice is :rod(chosen) { @pattern = chosen }
  input.change_tool()
}

pub view Toolbar(bout: Bout?, hatching: Species?, children: view()) {
  <div class="toolbar glass">
    <div class="tackle">
      if bout is some(under_way) {
        <BoutPanel bout={under_way}/>
      } else {
        <Tools hatching={hatching}/>
      }
    </div>
    <div class="settings">
      <RiverSlider/>
      <div class="group">
        <button
          class="ghost icon"
          aria-label={if @is_paused { "Play" } else { "Pause" }}
          data-tip={if @is_paused { "Play" } else { "Pause" }}
          on.click={toggle_pause()}
        >
          <Icon name={if @is_paused { icons.play } else { icons.pause }}/>
        </button>
        <Toggle label="Fast forward" is_on={@is_fast} on.toggle={toggle_fast()}>
          <Icon name={icons.fast_forward}/>
        </Toggle>
      </div>
      <div class="group">
        <Toggle label="What each lie is worth" is_on={@shows_prices} on.toggle={toggle_prices()}>
          <Icon name={icons.tag}/>
        </Toggle>
        children()
      </div>
    </div>
  </div>
}

// A slider that moves under a pointer takes that for a drag. Only resizing the window moves this
// one, and if it's being held then, a new one takes its place, which ends the drag.
view RiverSlider() {
  var is_held = false
  var replacements = 0

  task let_go_on_resize {
    run while @is_held

    await Window.wait_for(["resize"])
    (@is_held, @replacements) = (false, @replacements + 1)
  }

  <label class="group river" data-tip="From low water to a spate">
    <Icon name={icons.waves_horizontal}/>
    <input
      key={@replacements}
      type="range"
      aria-label="River"
      min="60"
      max="150"
      step="5"
      value={edit @river_percent}
      on.pointerdown={@is_held = true}
      on.pointerup={@is_held = false}
    />
  </label>
}

view Tools(hatching: Species?) {
  <div class="group" role="group" aria-label="What a touch does">
    <ToolButton choice={:flies} label="Flies" tip="Touch the water to scatter flies">
      <Icon name={icons.bug}/>
    </ToolButton>
    <ToolButton choice={:stone} label="Stone" tip="Touch the water to drop a stone">
      <Icon name={icons.mountain}/>
    </ToolButton>
    <ToolButton choice={:boot} label="Boot" tip="Touch the water to drop a boot">
      <Icon name={icons.footprints}/>
    </ToolButton>
    <ToolButton choice={:rod(@pattern)} label="Rod" tip="Touch the water to cast">
      <Icon name={icons.fishing_rod}/>
    </ToolButton>
  </div>
  if @tool is :rod(_) {
    <div class="group patterns" role="group" aria-label="Pattern">
      for choice in Pattern.all {
        <button
          class="ghost"
          aria-label={choice.title}
          aria-description={if choice.imitates == hatching { "Hatching now" } else { none }}
          aria-pressed={@pattern == choice}
          on.click={choose(:rod(choice))}
        >
          {choice.title}
          if choice.imitates == hatching { <small>"hatching"</small> }
        </button>
      }
    </div>
  }
}

view ToolButton(choice: Tool, label: Str, tip: Str, children: view()) {
  <button class="ghost" aria-pressed={@tool == choice} data-tip={tip} on.click={choose(choice)}>
    children() {label}
  </button>
}

pub view Toggle(label: Str, is_on: Bool, on.toggle, children: view()) {
  <button
    class="ghost icon"
    aria-label={label}
    data-tip={label}
    aria-pressed={is_on}
    on.click={on.toggle()}
  >
    children()
  </button>
}

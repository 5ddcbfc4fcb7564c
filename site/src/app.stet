// The page: the stream fills the window, and the controls lie on its banks.
import browser
import icons { Icon }
import widgets/toasts
import widgets/tooltips
import ./page/controls { Toolbar }
import ./page/easel
import ./page/handles { Handles }
import ./page/help { Help }
import ./page/input
import ./page/news { NewsFeed }
import ./page/portrait { PortraitCard }
import ./page/prices { Prices }
import ./page/records { Records }
import ./page/session
import ./rules/drift { Drift }
import ./rules/ledger { Ledger }
import ./rules/rod { Rod }
import ./rules/tenancy { Tenancy }
import ./stream/angling
import ./stream/foraging
import ./stream/going_back
import ./stream/habitat { Habitat }
import ./stream/insects
import ./stream/life
import ./stream/rivalry
import ./stream/stream { Stream }
import ./stream/trout { Trout }

// An insect that was eaten can't come back under a new number, since insects only hatch upstream or
// are thrown in. Only the current moves one or washes it away, and only a trout's own step eats it.
claim never uses Drift.add except [insects.hatch, Stream.scatter]
claim never uses Drift.move except [insects.carry]
claim never uses Drift.wash_away except [insects.carry]
claim never uses Drift.eat except [Trout.step]

// The angler's fly only goes to a trout in that trout's own step, and only a strike hooks it.
claim never uses Rod.give_to except [Trout.step]
claim never uses Rod.strike except [Stream.strike]
claim never uses Rod.play except [angling.step_captive]

// Nor does anything go around the functions whose claims cover darts, spending and contests.
claim never uses foraging.start_chase except [Trout.step]
claim never uses Ledger.spend except [Trout.step, life.mature, angling.step_captive]
claim never uses Tenancy.contest except [rivalry.conclude, going_back.conclude, Stream.stock]
claim never uses Tenancy.vacate except [life.send_off, angling.strike]
claim never uses Tenancy.replace_lies except [Habitat.survey]

// The accounts would still agree if a trout were topped up or robbed as if it had come or gone.
claim never uses Ledger.admit except [Stream.admit]
claim never uses Ledger.dismiss except [Stream.review]
claim never uses Ledger.keep except [Stream.keep]

view Page() {
  var shows_records = false

  <main class="dark" on.keydown={help.hear(event)}>
    <canvas
      id="stream"
      role="application"
      tabindex="0"
      aria-label="A clear stream, seen from above. Trout rest behind stones and an old boot, and dart out for passing insects. The arrow keys move a crosshair, and the space bar presses there."
      on.mount={easel.show_on(element)}
      on.pointerdown={input.press(event)}
      on.pointermove={input.move(event)}
      on.pointerup={input.release(event)}
      on.pointercancel={input.cancel(event)}
      on.contextmenu={if session.bout is not none { event.prevent_default() }}
      on.keydown={input.key_down(event)}
      on.keyup={input.key_up(event)}
      on.blur={input.lose_focus()}
    ></canvas>
    <div class="crosshair">
      <span style.left="{input.crosshair.x * 100}%" style.top="{input.crosshair.y * 100}%">
        <Icon name={icons.crosshair}/>
      </span>
    </div>
    <header class="title glass">
      <h1>"Behind the Old Boot"</h1>
      <p>"Drag the boot. Touch the water, or a trout."</p>
    </header>
    if session.report is some(report) {
      if controls.shows_prices { <Prices tags={report.tags}/> }
      if session.bout is none { <Handles handles={report.handles}/> }
      <NewsFeed report={report}/>
      if @shows_records {
        <Records report={report} on.close={@shows_records = false}/>
      }
    }
    if easel.has_gpu == false {
      <p class="no-gpu glass" role="alert">"This page needs WebGPU."</p>
    }
    if session.bout is some(:taken(_)) { <p class="strike" role="alert">"Strike!"</p> }
    <div class="dock">
      if session.report is some(report)
          and report.trout.first_where(one => one.id == controls.followed) is some(trout) {
        <PortraitCard trout={trout} corner={session.card_corner}/>
      }
      <Toolbar bout={session.bout} hatching={session.report?.hour.hatch}>
        <button
          class="ghost icon"
          aria-label="Pecking order"
          data-tip="Pecking order and accounts"
          on.click={@shows_records = true}
        >
          <Icon name={icons.book_open}/>
        </button>
        <button class="ghost icon" aria-label="Help" data-tip="Help" on.click={help.open()}>
          <Icon name={icons.circle_question_mark}/>
        </button>
      </Toolbar>
    </div>
    <Help/>
    <toasts.ToastList/>
    <tooltips.Tooltips/>
  </main>
}

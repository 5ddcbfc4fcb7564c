// Runs the stream. On each frame it passes on what the visitor has done, moves the stream on, and
// has it drawn. The stream belongs to this task alone, and the views read a report on it.
import widgets/toasts
import ../stream/stream { Stream }
import ./bout { Bout, bout_in }
import ./controls
import ./easel
import ./hand { Hand, Reply }
import ./input
import ./layout { Corner }
import ./pacer { Pacer }
import ./report { Report }
import ./ruler

// The words on the page change this often, which is slowly enough to read.
const report_millis = 250.0

pub var report: Report? = none

// This can't wait for the next report, since the visitor has to react to it.
pub var bout: Bout? = none

pub var card_corner = Corner.bottom_left

task run_stream {
  run while easel.screen is some(canvas)

  var stream = Stream.opening(), hand = Hand(), pacer = Pacer()
  var last_frame = await Window.next_frame(), next_report = 0.0
  loop {
    now = await Window.next_frame()
    obey(edit hand, edit stream)
    move_on(edit stream, edit pacer, now - last_frame)
    last_frame = now
    @bout = bout_in(stream)
    if now >= next_report {
      make_report(edit stream)
      next_report = now + report_millis
    }

    place_card(stream)
    easel.paint(canvas, stream)
  }
}

fn obey(edit hand: Hand, edit stream: Stream) {
  for gesture in input.take_gestures() {
    if hand.apply(gesture, ruler.measure(), edit stream) is some(reply) { answer(reply) }
  }

  stream.habitat.set_level(F32(controls.river_percent) / 100)
}

// `millis` is the real time since the last frame.
fn move_on(edit stream: Stream, edit pacer: Pacer, millis: F64) {
  if controls.is_paused { stream.let_fall(F32(millis / 1000.0)) }
  pacer.add_frame(millis, controls.pace)
  while pacer.take_step() {
    was_free = stream.rod.trout() is none
    stream.step()
    if was_free and stream.rod.trout() is not none { notice_take(edit pacer) }
  }
}

// The visitor gets the whole time to strike, so none of it passes before the take has been shown.
fn notice_take(edit pacer: Pacer) {
  controls.end_fast_forward()
  input.make_ready_to_strike()
  pacer.skip_steps()
}

fn make_report(edit stream: Stream) {
  // A paused stream doesn't find its lies again by itself.
  stream.habitat.survey()
  @report = Report(stream, ruler.measure())
}

// The card of a trout that has no lie stays where it was.
fn place_card(stream: Stream) {
  trout = controls.followed else {
    @card_corner = :bottom_left
    return
  }

  home = stream.habitat.home_of(trout) else return
  @card_corner = ruler.measure().corner_for(home.at, @card_corner)
}

fn answer(reply: Reply) {
  match reply {
    :stream_is_full => toasts.show("The stream is full. Drag something out onto the bank first.")
    :touched_trout(trout) => controls.follow(if controls.followed == trout { none } else { trout })
  }
}

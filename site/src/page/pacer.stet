// Turns frames, which come whenever the browser likes, into steps, which are all the same length.
import ../stream/stream { steps_a_second }

const step_millis = 1000.0 / steps_a_second

// Most screens' frames are about a whole step or half a step apart. Starting a quarter of a step in
// keeps them away from the line between two steps, where a little jitter would give one frame no
// step and the next one two.
const head_start = step_millis / 4

// A hidden tab gets no frames, and the stream doesn't make up for the time that it missed.
const longest_gap = 4 * step_millis

// `unspent` is the stream's time that has come due and hasn't been stepped through, in
// milliseconds.
pub type Pacer { unspent: F64 = head_start }

pub fn Pacer.new() -> Pacer { Pacer {} }

// `pace` is how many seconds pass in the stream for each real one.
pub fn Pacer.add_frame(edit self, millis: F64, pace: F64) {
  @unspent += min(millis, longest_gap) * pace
}

// Returns false if no step is due.
pub fn Pacer.take_step(edit self) -> Bool {
  is_due = @unspent >= step_millis
  if is_due { @unspent -= step_millis }
  is_due
}

// Forgets the steps that are still due. It keeps the fraction of one, and with it the head start.
pub fn Pacer.skip_steps(edit self) { @unspent = @unspent.floor_mod(step_millis) }

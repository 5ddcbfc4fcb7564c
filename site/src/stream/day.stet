// The time of day, which decides what's hatching.
import ../rules/drift { Species }

pub const day_seconds = 300.0

// `insects` is how many come down the stream in a second, on average. Half of them are of the kind
// that's hatching, and the rest are midges and olives.
pub table Hour | hatch: Species | insects: F64 {
  morning      | :olive         | 3.7
  afternoon    | :mayfly        | 2.7
  evening      | :sedge         | 4.2
  night        | :midge         | 3.6
}

// This runs from 0 at dawn to 1 at the next dawn.
pub fn progress(time: F64) -> F64 { (time / day_seconds).floor_mod(1.0) }

pub fn hour_at(time: F64) -> Hour {
  part = progress(time)
  if part < 0.35 { return :morning }
  if part < 0.6 { return :afternoon }
  if part < 0.8 { :evening } else { :night }
}

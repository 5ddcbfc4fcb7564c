// The angler's artificial flies, and why a trout may see through one.
import ./darts { Length }
import ./drift { Species }

pub table Pattern | title: Str | imitates: Species {
  midge           | "Midge"    | :midge
  olive           | "Olive"    | :olive
  sedge           | "Sedge"    | :sedge
  mayfly          | "Mayfly"   | :mayfly
}

// A trout that's this long only takes what's hatching.
const choosy_length = 45

pub type Refusal = startled | hooked_before | not_hatching

// The first reason that applies, if any does.
pub fn refusal(
  pattern: Pattern,
  is_startled: Bool,
  hooked_by: [Pattern],
  length: Length,
  hatching: Species,
) -> Refusal? {
  spec is_out_of_season = length >= 45 and pattern.imitates != hatching
  claim (result is none) == not (is_startled or hooked_by.has(pattern) or is_out_of_season)
  claim (result == :startled) == is_startled
  claim (result == :hooked_before) == (not is_startled and hooked_by.has(pattern))

  if is_startled { return :startled }
  if hooked_by.has(pattern) { return :hooked_before }
  if length >= choosy_length and pattern.imitates != hatching { :not_hatching } else { none }
}

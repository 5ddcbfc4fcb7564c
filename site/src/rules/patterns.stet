// The angler's artificial flies.
import ./drift { Species }

pub table Pattern | imitates: Species {
  midge           | :midge
  olive           | :olive
  sedge           | :sedge
  mayfly          | :mayfly
}

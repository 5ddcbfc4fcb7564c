// What the pointer does to the stream.
import shading { Vec2 }
import ../rules/patterns { Pattern }
import ../stream/channel
import ../stream/obstacles { Kind }
import ../stream/stream { Stream }
import ./layout { Layout }

const handful = 7

// A drag across the water lets a fly fall after each this many centimeters.
const sowing_gap: F32 = 16

pub type Tool = flies | stone | boot | rod(Pattern)

// `grab` is a press that can only pick something up. `toss` is for the keyboard, and uses a tool at
// a random place. The last three come from buttons.
pub type Gesture =
  | press(Tool, Vec2)
  | grab(Vec2)
  | move(Vec2)
  | release(Vec2)
  | cancel
  | toss(Tool)
  | change_tool
  | release_trout
  | keep_trout

// Something that the page should hear about.
pub type Reply = stream_is_full | touched_trout(Int)

// `offset` goes from the pointer to the middle of the obstacle, so that it doesn't jump when it's
// picked up.
type Grip = empty | holding(obstacle: Int, offset: Vec2) | sowing(last: Vec2)

pub type Hand { grip: Grip = :empty }

pub fn Hand.new() -> Hand { Hand {} }

pub fn Hand.apply(edit self, gesture: Gesture, layout: Layout, edit stream: Stream) -> Reply? {
  if stream.rod.trout() is not none {
    @grip = :empty
    work_line(gesture, edit stream)
    return none
  }

  match gesture {
    :press(tool, at) => return @press(tool, at, layout, edit stream)
    :grab(at) => _ = @grab(at, layout, stream)
    :toss(tool) => {
      var other_hand = Hand()
      at = stream.random_place()
      return other_hand.use_tool(tool, at, layout, edit stream)
    }
    :move(at) => @move(at, layout, edit stream)
    :release(at) => @release(at, edit stream)
    :cancel => @grip = :empty
    :change_tool => stream.withdraw()
    :release_trout | :keep_trout => {}
  }

  none
}

// While a trout has the fly, a touch anywhere is on the line.
fn work_line(gesture: Gesture, edit stream: Stream) {
  // The way to the net relies on the stones staying where they are.
  claim identical(stream.habitat.obstacles, old stream.habitat.obstacles)

  match gesture {
    :press(_, _) => {
      stream.strike()
      stream.hold_line(true)
    }
    :release(_) | :cancel => stream.hold_line(false)
    :release_trout => stream.release()
    :keep_trout => stream.keep()
    :toss(:flies) => {
      at = stream.random_place()
      stream.scatter(at, handful)
    }
    :toss(_) | :grab(_) | :move(_) | :change_tool => {}
  }
}

fn Hand.press(edit self, tool: Tool, at: Vec2, layout: Layout, edit stream: Stream) -> Reply? {
  if @grab(at, layout, stream) { return none }
  if tool == :flies and stream.trout_at(at) is some(trout) { return :touched_trout(trout) }
  @use_tool(tool, at, layout, edit stream)
}

// Returns whether there was anything to pick up.
fn Hand.grab(edit self, at: Vec2, layout: Layout, stream: Stream) -> Bool {
  handle = obstacles.topmost_at(layout.handles(stream.habitat.obstacles), at)
  held = (handle else stream.habitat.obstacle_at(at)) else return false
  @grip = :holding(held.id, held.at - at)
  true
}

fn Hand.use_tool(edit self, tool: Tool, at: Vec2, layout: Layout, edit stream: Stream) -> Reply? {
  match tool {
    :stone => @drop(:stone, at, layout, edit stream)
    :boot => @drop(:boot, at, layout, edit stream)
    :flies => {
      stream.scatter(at, handful)
      @grip = :sowing(at)
      none
    }
    :rod(pattern) => {
      stream.cast(pattern, at)
      none
    }
  }
}

fn Hand.drop(edit self, kind: Kind, at: Vec2, layout: Layout, edit stream: Stream) -> Reply? {
  if channel.to_bank(at) < 0 { return none }
  id = stream.habitat.drop_obstacle(kind, at) else return :stream_is_full

  // The habitat chooses its size and keeps it off the banks, but knows nothing of the toolbar. So
  // it's then moved clear of that, as if it had been dragged there.
  put(id, at, layout, edit stream)
  @grip = :holding(id, Vec2.zero())
  none
}

fn put(id: Int, to: Vec2, layout: Layout, edit stream: Stream) {
  obstacle = stream.habitat.obstacles.first_where(one => one.id == id) else return
  stream.habitat.move_obstacle(id, layout.placed(obstacle, to).at)
}

// An obstacle that's let go over the bank is taken out of the stream.
fn Hand.release(edit self, at: Vec2, edit stream: Stream) {
  if @grip is :holding(obstacle, _) and channel.to_bank(at) < 0 {
    stream.habitat.remove_obstacle(obstacle)
  }

  @grip = :empty
}

fn Hand.move(edit self, at: Vec2, layout: Layout, edit stream: Stream) {
  match @grip {
    :holding(obstacle, offset) => put(obstacle, at + offset, layout, edit stream)
    :sowing(last) if (at - last).length() >= sowing_gap => {
      stream.scatter(at, 1)
      @grip = :sowing(at)
    }
    else => {}
  }
}

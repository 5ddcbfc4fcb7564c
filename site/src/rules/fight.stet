// The struggle between a hooked trout and the angler. Times are counted in the stream's steps.
import ./darts { Length, shortest }

// The line takes this much holding in one run, and the hook stays in through less than this much
// slack.
pub const most_strain = 60
pub const longest_slack = 600

// The trout is still at first, so that the touch that strikes it doesn't count toward a run.
const first_rest = 60
const shortest_run = 105
const shortest_rest = 165

// How much longer than the shortest the next run or rest is.
pub const most_luck = 30
pub type Luck = Int where 0 <= it <= most_luck

// A step of holding wins this much line while the trout rests. In a run, a step wins or loses 1.
const reeling = 8

pub type Escape = broke_line | threw_hook
pub type Ending = landed | escaped(Escape)

// `line` is how much is still to be won, and `left` is the rest of this run or rest. `strain` is
// the time that the line has been held in this run, and `slack` is the time since it was last held.
pub type Fight {
  pub readonly length: Length,
  pub readonly line: Int,
  pub readonly steps: Size = 0,
  pub readonly is_held: Bool = true,
  pub readonly is_running: Bool = false,
  pub readonly strain: Size = 0,
  pub readonly slack: Size = 0,
  left: Int = first_rest,
}
  claim @is_running or @strain == 0

pub fn Fight.new(length: Length) -> Fight { Fight { length, line: full_line(length) } }

// This takes about 10 seconds to win from the smallest trout, and 25 from the largest.
pub fn full_line(length: Length) -> Int { 2640 + (length - shortest).pow(2) * 4 }

// Even a touch that's over before the next step ends the slack.
pub fn Fight.hold(edit self, is_held: Bool) {
  claim identical(self, Fight { ..old self, is_held, slack: if is_held { 0 } else { old @slack } })

  @is_held = is_held
  if is_held { @slack = 0 }
}

// What the next step costs the trout. These add up to its length each second, rounded down.
pub fn Fight.due(self) -> Size {
  claim @length * @steps / 60 + result == @length * (@steps + 1) / 60

  (@length * @steps % 60 + @length) / 60
}

// How much line a step of holding wins.
pub fn Fight.gain(self) -> Int {
  if @is_running { 1 } else { reeling }
}

pub fn Fight.step(edit self, has_energy: Bool, luck: Luck) -> Ending? {
  claim @steps == old @steps + 1 and @length == old @length and @is_held == old @is_held
  claim has_energy or not @is_running

  // The strain adds up through one run, and the slack for as long as it's unbroken.
  claim @strain
    == if not @is_running { 0 } else if @is_held { old @strain + 1 } else { old @strain }
  claim @slack == if @is_held { 0 } else { old @slack + 1 }
  claim (result == :escaped(:broke_line)) == (@strain > 60)
  claim (result == :escaped(:threw_hook)) == (@strain <= 60 and @slack >= 600)

  // Holding always wins line, and nothing else does.
  claim @is_held == (@line < old @line)
  claim (result == :landed) == (@line <= 0 and result is not some(:escaped(_)))

  if @left <= 0 or (@is_running and not has_energy) {
    @is_running = has_energy and not @is_running
    @left = luck + if @is_running { shortest_run } else { shortest_rest }
    @strain = 0
  }

  @steps += 1
  @left -= 1
  if @is_held {
    @line -= @gain()
    @slack = 0
    if @is_running { @strain += 1 }
  } else {
    @slack += 1
    if @is_running { @line += 1 }
  }

  if @strain > most_strain { return :escaped(:broke_line) }
  if @slack >= longest_slack { return :escaped(:threw_hook) }
  if @line <= 0 { :landed } else { none }
}

// What the page says while a trout has the fly, in place of the tools.
import ../rules/fight { longest_slack, most_strain }
import ../rules/rod { time_in_net }
import ../stream/stream { Stream, steps_a_second }
import ./input
import ./news { Dot }
import ./words

pub type Mood = running | resting | spent

// `seconds` is how long is left until it throws the hook, or is released.
pub type Bout =
  | taken(trout: Int)
  | playing(trout: Int, mood: Mood, strain: Int, seconds: Int)
  | netted(trout: Int, length: Int, seconds: Int)

pub fn bout_in(stream: Stream) -> Bout? {
  trout = try stream.trout.first_where(one => one.id == stream.rod.trout())
  match stream.rod.stage {
    :idle | :drifting(_) => none
    :taken(id, _, _) => :taken(id)
    :playing(id, fight) => {
      calm: Mood = if stream.ledger.reserve(id) == 0 { :spent } else { :resting }
      mood: Mood = if fight.is_running { :running } else { calm }
      :playing(id, mood, fight.strain, (longest_slack - fight.slack).ceil_div(steps_a_second))
    }
    :netted(id, waited) =>
      :netted(id, trout.length, (time_in_net - waited).ceil_div(steps_a_second))
  }
}

table advice_for(mood: Mood) -> Str {
  :running => "Running! Let go."
  :resting => "Resting. Hold to reel in."
  :spent   => "Spent. Hold to reel in."
}

pub view BoutPanel(bout: Bout) {
  match bout {
    :taken(trout) => <div class="group bout">
      <p><Dot trout={trout}/>"{words.name_of(trout)} has the fly. Touch the picture!"</p>
    </div>
    :playing(trout, mood, strain, seconds) => <div
      class="group bout"
      class.running={mood == :running}
    >
      <p role="status"><Dot trout={trout}/>{advice_for(mood)}</p>
      <label>
        if seconds <= 5 { "Slack! Off in {seconds} s" } else { "Strain on the line" }
        <progress aria-label="Strain on the line" value={strain} max={most_strain}></progress>
      </label>
    </div>
    :netted(trout, length, seconds) => <div class="group bout">
      <p>
        <span role="status"><Dot trout={trout}/>"{words.name_of(trout)}, {length} cm"</span>
        <small>"Swims off in {seconds} s"</small>
      </p>
      <button class="primary" on.click={input.empty_net(:release_trout)}>"Release"</button>
      <button on.click={input.empty_net(:keep_trout)}>"Keep"</button>
    </div>
  }
}

// The keyboard's commands, and the dialog that explains the stream.
import widgets/dialog
import widgets/shortcuts { Command }
import ./controls
import ./input

type Action = flies | stone | boot | pause | fast | prices | help

const commands: List<Command<Action>> = [
  Command { id: :flies, label: "Throw flies somewhere", keys: "f" },
  Command { id: :stone, label: "Throw in a stone", keys: "s" },
  Command { id: :boot, label: "Throw in a boot", keys: "b" },
  Command { id: :pause, label: "Pause or play", keys: "p" },
  Command { id: :fast, label: "Fast forward", keys: "x" },
  Command { id: :prices, label: "Show what each lie is worth", keys: "w" },
  Command { id: :help, label: "Help", keys: "?" },
]

var listener = shortcuts.Listener()
var is_open = false

pub fn open() { @is_open = true }

pub fn hear(event: KeyEvent) {
  match @listener.press(event, commands) else return {
    :flies => input.toss(:flies)
    :stone => input.toss(:stone)
    :boot => input.toss(:boot)
    :pause => controls.toggle_pause()
    :fast => controls.toggle_fast()
    :prices => controls.toggle_prices()
    :help => open()
  }
}

pub view Help() {
  if @is_open {
    <dialog.Dialog class="help" aria-label="About the stream" on.close={@is_open = false}>
      <h2 tabindex="-1" autofocus>"About the stream"</h2>
      <p>
        "Fast water brings the insects, but it's tiring to swim in. So every trout wants a lie: a resting place in slack water, a short dart from the current. Larger trout take the best ones."
      </p>
      <p>
        "Each dart draws a petal, so a good lie grows a flower. A trout only darts if it can get there in time, and the insect is worth more than the trip."
      </p>
      <p>
        "Drag a stone or a boot to move its wake, or drag it onto the bank to take it out. Touch a trout to see what it's thinking."
      </p>
      <p>
        "The price tags estimate the energy that a middling trout would gain each second in each lie. The dark ones are vacant."
      </p>
      <p>
        "To fish, choose Rod and a pattern, and touch the current above a trout. It refuses a fly that lands within 30 cm of its snout, or a pattern that has hooked it before, and from 45 cm it only takes what's hatching. Follow a trout first, and its card says why."
      </p>
      <p>
        "When a trout takes the fly, you have a second and a half to strike, with a touch anywhere. Then hold to draw it to the net, and let go whenever it runs. More than a second of holding in one run breaks the line, and ten seconds of slack let it throw the hook. Once it's in the net, release it or keep it. A released trout goes back to the lie that it was caught from, and takes it up again unless a rival that's at least as long has moved in."
      </p>
      <p>
        "With a keyboard, tab to the stream. The arrows move a crosshair, and the space bar touches the water there. Hold it down to drag, or to reel in. Tab goes on to Release and Keep."
      </p>
      <shortcuts.Sheet commands={commands}/>
      <button class="primary" on.click={@is_open = false}>"Back to the water"</button>
    </dialog.Dialog>
  }
}

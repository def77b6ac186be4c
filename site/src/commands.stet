// The keyboard's commands, and the dialogs that they and the buttons open.
import widgets/dialog
import widgets/shortcuts { Command }
import ./dial { Dial }
import ./explainer
import ./pointer
import ./session

pub type Action = dial | explain | undo | pause | operator | repair | help | back_out
type Popup = dial(closed_explanation: Bool) | help

const commands: List<Command<Action>> = [
  Command { id: :dial, label: "Dial a call", keys: "d" },
  Command { id: :explain, label: "Explain the latest call", keys: "e" },
  Command { id: :undo, label: "Undo the latest request", keys: "u" },
  Command { id: :pause, label: "Pause or play", keys: "p" },
  Command { id: :operator, label: "Turn the operator on or off", keys: "o" },
  Command { id: :repair, label: "Repair every switch", keys: "r" },
  Command { id: :back_out, label: "Abandon a drag, or close an explanation", keys: "escape" },
  Command { id: :help, label: "Show this help", keys: "?" },
]

var listener = shortcuts.Listener()
var popup: Popup? = none

pub fn press(event: KeyEvent) {
  if @listener.press(event, commands) is some(action) { run(action) }
}

pub fn run(command: Action) {
  if command == :undo and not session.can_undo { return }
  was_explaining = explainer.is_open
  if command is :help | :explain { pointer.let_go() } else { return_to_board() }
  match command {
    :dial => @popup = :dial(closed_explanation: was_explaining)
    :explain => explainer.open()
    :undo => session.undo()
    :help => @popup = :help
    :pause => session.toggle_pause()
    :operator => session.toggle_operator()
    :repair => session.repair()
    :back_out => {}
  }
}

// A control does this first. What the pointer is over may not be there afterward.
pub fn return_to_board(keeps_keyboard: Bool = false) {
  if explainer.is_open and not keeps_keyboard { Window.focus("board") }
  pointer.let_go()
  explainer.close()
}

pub view Popups() {
  if @popup is some(:dial(closed_explanation)) {
    // The board can't take the keyboard while a dialog is open.
    <Dial
      on.close={
        @popup = none
        if closed_explanation { Window.focus("board") }
      }
    />
  }
  if @popup == :help { <Help on.close={@popup = none}/> }
}

view Help(on.close) {
  <dialog.Dialog class="help" aria-label="How it works" on.close={on.close()}>
    // Otherwise Close would get the keyboard, and the help would be scrolled down to it.
    <h2 tabindex="-1" autofocus>"How it works"</h2>
    <p>
      "This is a Benes network. Each switch passes its two lines straight (slate) or crossed (brass). "
      "The first column sends every stream to the upper or the lower half of the board, and the last column collects it from there. "
      "Each half is a smaller board of the same kind."
    </p>
    <p>
      "A new stream may find that its two ends have chosen different halves. Flipping one switch mends that, "
      "but moves the stream that shares it, whose other end then has to flip too. "
      "A gold spark shows this chain of conflicts. It always comes to an end, so only a jammed switch can stop a call."
    </p>
    <p>
      "The changes then travel across the board behind the beads that have already set out, so none goes astray. "
      "It's easiest to follow on 8 or 16 lines, with the traffic full."
    </p>
    <p>
      "Click an input to hang it up or to make a call. Drop one on a busy output, and the two streams trade."
    </p>
    <p>
      "Or tab to the board, and move by the arrow keys, Home, End, Page Up and Page Down. "
      "Enter clicks, and Space picks a stream up and drops it."
    </p>
    <p>
      "Explain, or E, stops the board and goes through the latest request that flipped a switch, one flip at a time. "
      "Each stream is drawn from both its ends, and is broken until they meet in the middle column. "
      "Move by Back, Next, Play or the slider, which takes the arrow keys, or click an input to find its next flip."
    </p>
    <p>
      "Undo, or U, takes back the latest request that changed anything, and puts every stream back on the route that it had. "
      "It goes back one step. If a switch that it needs has been jammed, free that first."
    </p>
    <shortcuts.Sheet commands={commands}/>
    <footer><button on.click={on.close()}>"Close"</button></footer>
  </dialog.Dialog>
}

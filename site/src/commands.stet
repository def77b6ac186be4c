// The keyboard's commands, and the dialogs that they and the buttons open.
import widgets/shortcuts { Command }
import ./dial { Dial }
import ./explainer
import ./help { Help }
import ./pointer
import ./session

pub type Action = dial | explain | undo | pause | operator | repair | help | back_out
type Popup = dial(closed_explanation: Bool) | help

const commands: List<Command<Action>> = [
  Command { id: :dial, label: "Dial a call", keys: "d" },
  Command { id: :explain, label: "Explain the latest call", keys: "e" },
  Command { id: :undo, label: "Undo the latest request", keys: "u" },
  Command { id: :pause, label: "Pause or play", keys: "p" },
  Command { id: :operator, label: "Turn the operator on or off", keys: "o" },
  Command { id: :repair, label: "Repair every switch", keys: "r" },
  Command { id: :back_out, label: "Abandon a drag, or close an explanation", keys: "escape" },
  Command { id: :help, label: "Show this help", keys: "?" },
]

var listener = shortcuts.Listener()
var popup: Popup? = none

pub fn press(event: KeyEvent) {
  if @listener.press(event, commands) is some(action) { run(action) }
}

pub fn run(command: Action) {
  if command == :undo and not session.can_undo { return }
  was_explaining = explainer.is_open
  if command is :help | :explain { pointer.let_go() } else { return_to_board() }
  match command {
    :dial => @popup = :dial(closed_explanation: was_explaining)
    :explain => explainer.open()
    :undo => session.undo()
    :help => @popup = :help
    :pause => session.toggle_pause()
    :operator => session.toggle_operator()
    :repair => session.repair()
    :back_out => {}
  }
}

// A control does this first. What the pointer is over may not be there afterward.
pub fn return_to_board(keeps_keyboard: Bool = false) {
  if explainer.is_open and not keeps_keyboard { Window.focus("board") }
  pointer.let_go()
  explainer.close()
}

pub view Popups() {
  if @popup is some(:dial(closed_explanation)) {
    // The board can't take the keyboard while a dialog is open.
    <Dial
      on.close={
        @popup = none
        if closed_explanation { Window.focus("board") }
      }
    />
  }
  if @popup == :help {
    <Help on.close={@popup = none}><shortcuts.Sheet commands={commands}/></Help>
  }
}

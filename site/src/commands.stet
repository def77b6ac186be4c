// What the page's keys and controls do, and the dialogs that they open.
import widgets/shortcuts { Command }
import ./dial { Dial }
import ./explainer
import ./help { Help }
import ./patterns { Pattern }
import ./plan { Depth }
import ./pointer
import ./session

// Every key and control asks for one of these, but for zoom and the moves between an explanation's
// steps, which leave it open.
pub type Action = explain | help | back_out | operate(Control)

// These work the real board, so each of them closes an explanation.
pub type Control =
  | size(Depth)
  | pattern(Pattern)
  | traffic(Size)
  | operator
  | undo
  | dial
  | repair
  | pause

type Popup = dial | help

const commands: List<Command<Action>> = [
  Command { id: :operate(:dial), label: "Dial a call", keys: "d" },
  Command { id: :explain, label: "Explain the latest call", keys: "e" },
  Command { id: :operate(:undo), label: "Undo the latest request", keys: "u" },
  Command { id: :operate(:pause), label: "Pause or play", keys: "p" },
  Command { id: :operate(:operator), label: "Turn the operator on or off", keys: "o" },
  Command { id: :operate(:repair), label: "Repair every switch", keys: "r" },
  Command { id: :back_out, label: "Abandon a drag, or close an explanation", keys: "escape" },
  Command { id: :help, label: "Show this help", keys: "?" },
]

var listener = shortcuts.Listener()
var popup: Popup? = none
var board_awaits_keyboard = false

// U does nothing at all while Undo's button is disabled.
pub fn press(event: KeyEvent) {
  action = @listener.press(event, commands) else return
  if action != :operate(:undo) or session.can_undo { run(action) }
}

pub fn run(action: Action) {
  // What the pointer is over may not be there afterward.
  pointer.let_go()
  match action {
    :explain => explainer.open()
    :help => @popup = :help
    :back_out => close_explanation(action)
    :operate(control) => {
      close_explanation(action)
      operate(control)
    }
  }

  hand_over_keyboard()
}

fn operate(control: Control) {
  match control {
    :size(depth) => session.rebuild(depth)
    :pattern(pattern) => session.weave(pattern)
    :traffic(streams) => session.set_traffic(streams)
    :operator => session.toggle_operator()
    :undo => session.undo()
    :dial => @popup = :dial
    :repair => session.repair()
    :pause => session.toggle_pause()
  }
}

// The keyboard then goes to the board. Only the Traffic slider keeps it, since whoever is turning
// that may not have finished.
fn close_explanation(cause: Action) {
  if explainer.is_open and cause is not :operate(:traffic(_)) { @board_awaits_keyboard = true }
  explainer.close()
}

// The board can't take the keyboard while a dialog is open, so it waits for that to close.
fn hand_over_keyboard() {
  if @board_awaits_keyboard and @popup is none {
    @board_awaits_keyboard = false
    Window.focus("board")
  }
}

fn close_popup() {
  @popup = none
  hand_over_keyboard()
}

pub view Popups() {
  if @popup == :dial { <Dial on.close={close_popup()}/> }
  if @popup == :help {
    <Help on.close={close_popup()}><shortcuts.Sheet commands={commands}/></Help>
  }
}

// Connects a pair by number, which is exact on a crowded board and needs no pointer.
import widgets/dialog
import ./column { Line }
import ./plan { line_count }
import ./report
import ./session

pub view Dial(on.close) {
  var input_number: Int? = none
  var output_number: Int? = none

  live input = line_numbered(@input_number, line_count(session.depth))
  live output = line_numbered(@output_number, line_count(session.depth))
  live objection = report.objection(try @input, try @output, session.plan)

  fn call() {
    session.connect(@input else return, @output else return)
    on.close()
  }

  <dialog.Dialog aria-label="Dial a call" on.close={on.close()}>
    <h2>"Dial a call"</h2>
    <form on.submit={call()}>
      <label>"Input" <input inputmode="numeric" autofocus value={edit @input_number}/></label>
      <label>"Output" <input inputmode="numeric" value={edit @output_number}/></label>
      <p class="muted">
        {@objection else "The lines are numbered from 1 at the top to {line_count(session.depth)}."}
      </p>
      <footer>
        <button type="button" on.click={on.close()}>"Cancel"</button>
        <button
          class="primary"
          disabled={@input is none or @output is none or @objection is not none}
        >
          "Connect"
        </button>
      </footer>
    </form>
  </dialog.Dialog>
}

fn line_numbered(number: Int?, lines: Int) -> Line? {
  if number is some(typed) and 1 <= typed <= lines { Line(typed - 1) } else { none }
}

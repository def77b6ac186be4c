// The explanation that's open, and the step that it's at. It has its own copy of the request, and
// asks nothing of the real board.
import ./column { Line }
import ./explanation { Explanation }
import ./report
import ./session
import ./step { Step }

const time_per_step = 3s

var shown: Explanation? = none
pub var number: Size = 0
pub var is_playing = false

// The answer to a click on an input that no flip moves. It lasts until the next step.
pub var remark = ""

pub live is_open = @shown is not none
pub live last_number = @shown?.flips.size else 0
pub live step: Step? = @shown?.step(@number)
pub live words: Text? = report.step_words(try @shown, @number)

task play {
  run while @is_playing

  while @number < @last_number {
    await sleep(time_per_step)
    (@number, @remark) = (@number + 1, "")
  }

  @is_playing = false
}

pub fn open() {
  @shown = session.latest
  go_to(0)
}

pub fn close() { (@shown, @is_playing, @remark) = (none, false, "") }

// There's nothing before step 0, or after the last.
pub fn go_to(wanted: Int) {
  if 0 <= wanted <= @last_number { (@number, @is_playing, @remark) = (wanted, false, "") }
}

// Returns false if no flip names the input.
pub fn go_to_input(input: Line) -> Bool {
  found = @shown?.next_naming(input, @number)
  if found is some(wanted) { go_to(wanted) } else { @remark = report.no_flip_moves(input) }
  found is not none
}

pub fn toggle_play() { @is_playing = not @is_playing and @number < @last_number }

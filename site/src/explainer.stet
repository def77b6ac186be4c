// The explanation that's open, and the step that it's at. It has its own copy of the request, and
// asks nothing of the real board.
import ./explanation { Explanation }
import ./report
import ./session
import ./step { Step }

const time_per_step = 3s

var shown: Explanation? = none
pub var number: Size = 0
pub var is_playing = false

pub live is_open = @shown is not none
pub live last_number = @shown?.flips.size else 0
pub live step: Step? = @shown?.step(@number)
pub live words: Text? = report.step_words(try @shown, @number)

task play {
  run while @is_playing

  while @number < @last_number {
    await sleep(time_per_step)
    @number += 1
  }

  @is_playing = false
}

pub fn open() {
  @shown = session.latest
  go_to(0)
}

pub fn close() { (@shown, @is_playing) = (none, false) }

// There's nothing before step 0, or after the last.
pub fn go_to(wanted: Int) {
  if 0 <= wanted <= @last_number { (@number, @is_playing) = (wanted, false) }
}

pub fn toggle_play() { @is_playing = not @is_playing and @number < @last_number }

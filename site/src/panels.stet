// The words and controls above and below the board.
import icons { Icon }
import extra/zoomable/buttons
import widgets/tooltips
import ./patterns { Pattern }
import ./plan { Depth, line_count }
import ./pointer
import ./session
import ./viewport { most_zoom }

const depths: [Depth; _] = [3, 4, 5, 6, 7, 8]

pub view Masthead() {
  <header>
    <h1>"The Great Crossover Board"</h1>
    <div class="words">
      <p class="notice" aria-live={if session.is_operators_notice { "off" } else { "polite" }}>
        {session.notice}
      </p>
      <p class="hint">
        "Drag an input on the left to an output on the right. Click a switch to jam it. Scroll or pinch to zoom."
      </p>
    </div>
    <dl>
      <div><dt>"Streams"</dt><dd>"{session.stream_count}"</dd></div>
      <div><dt>"Delivered"</dt><dd>{session.exchange.delivered.with_commas()}</dd></div>
      <div><dt>"Astray"</dt><dd>{session.exchange.astray.with_commas()}</dd></div>
    </dl>
  </header>
}

pub view Controls() {
  <footer>
    <div class="segmented" role="group" aria-label="Lines">
      for depth in depths {
        <button
          aria-label="{line_count(depth)} lines"
          aria-pressed={depth == session.depth}
          data-tip="Start again with {line_count(depth)} lines"
          on.click={
            pointer.let_go()
            session.rebuild(depth)
          }
        >
          "{line_count(depth)}"
        </button>
      }
    </div>
    <div class="patterns" role="group" aria-label="Patterns">
      for pattern in Pattern.all {
        <button class="ghost" data-tip={pattern.summary} on.click={session.weave(pattern)}>
          {pattern.label}
        </button>
      }
    </div>
    <label>
      "Traffic"
      <input
        type="range"
        min="0"
        max={line_count(session.depth)}
        key={session.depth}
        value={session.stream_count}
        on.input={session.set_traffic(value)}
      />
    </label>
    <label data-tip="Makes calls of its own while you leave the board alone">
      <input
        type="checkbox"
        role="switch"
        checked={session.has_operator}
        on.change={session.toggle_operator()}
      />
      "Operator"
    </label>
    <button class="ghost" on.click={session.toggle_pause()}>
      if session.is_paused {
        <Icon name={icons.play}/>"Play"
      } else {
        <Icon name={icons.pause}/>"Pause"
      }
    </button>
    <button
      class="ghost"
      disabled={session.jams.is_empty()}
      data-tip="Free every jammed switch"
      on.click={session.repair()}
    >
      <Icon name={icons.wrench}/>"Repair"
    </button>
    <div class="zoom">
      <buttons.Buttons
        can_zoom_in={pointer.viewport.zoom() < most_zoom}
        can_zoom_out={pointer.viewport.zoom() > 1.0}
        on.zoom={pointer.zoom(value)}
      />
    </div>
    <tooltips.Tooltips/>
  </footer>
}

// The words and controls above and below the board.
import icons { Icon }
import extra/zoomable/buttons
import widgets/tooltips
import ./commands { Action }
import ./patterns { Pattern }
import ./plan { Depth, line_count }
import ./pointer
import ./session
import ./viewport { most_zoom }

const depths: [Depth; _] = [3, 4, 5, 6, 7, 8]

pub view Masthead() {
  <header>
    <h1>"The Great Crossover Board"</h1>
    <div class="words">
      <p class="notice" aria-live={if session.is_operators_notice { "off" } else { "polite" }}>
        {session.notice}
      </p>
      <p class="hint">
        "Drag an input on the left to an output on the right. Click a switch to jam it. Scroll or pinch to zoom."
      </p>
    </div>
    <dl>
      <div><dt>"Streams"</dt><dd>"{session.stream_count}"</dd></div>
      <div><dt>"Delivered"</dt><dd>{session.exchange.delivered.with_commas()}</dd></div>
      <div><dt>"Astray"</dt><dd>{session.exchange.astray.with_commas()}</dd></div>
    </dl>
  </header>
}

pub view Controls() {
  <footer>
    <Sizes/>
    <Patterns/>
    <Settings/>
    <Tools/>
    <tooltips.Tooltips/>
  </footer>
}

// The pointer lets go first, since what it's over may not be on the new board.
view Sizes() {
  <div class="segmented" role="group" aria-label="Lines">
    for depth in depths {
      <button
        aria-label="{line_count(depth)} lines"
        aria-pressed={depth == session.depth}
        data-tip="Start again with {line_count(depth)} lines"
        on.click={
          pointer.let_go()
          session.rebuild(depth)
        }
      >
        "{line_count(depth)}"
      </button>
    }
  </div>
}

view Patterns() {
  <div role="group" aria-label="Patterns">
    for pattern in Pattern.all {
      <button
        class="ghost"
        data-tip={pattern.summary}
        on.click={
          pointer.let_go()
          session.weave(pattern)
        }
      >
        {pattern.label}
      </button>
    }
  </div>
}

view Settings() {
  <div class="settings">
    <label>
      "Traffic"
      <input
        type="range"
        min="0"
        max={line_count(session.depth)}
        key={session.depth}
        value={session.stream_count}
        on.input={
          pointer.let_go()
          session.set_traffic(value)
        }
      />
    </label>
    <label data-tip="Makes calls of its own while you leave the board alone">
      <input
        type="checkbox"
        role="switch"
        checked={session.has_operator}
        on.change={commands.run(:operator)}
      />
      "Operator"
    </label>
  </div>
}

view Tools() {
  <div class="tools">
    <Tool label="Dial a call" command={:dial}><Icon name={icons.phone}/></Tool>
    <Tool label="Repair" command={:repair} disabled={session.jams.is_empty()}>
      <Icon name={icons.wrench}/>
    </Tool>
    <Tool label={if session.is_paused { "Play" } else { "Pause" }} command={:pause}>
      <Icon name={if session.is_paused { icons.play } else { icons.pause }}/>
    </Tool>
    <Tool label="How it works" command={:help}><Icon name={icons.info}/></Tool>
    <buttons.Buttons
      can_zoom_in={pointer.viewport.zoom() < most_zoom}
      can_zoom_out={pointer.viewport.zoom() > 1.0}
      on.zoom={pointer.zoom(value)}
    />
  </div>
}

view Tool(label: Str, command: Action, children: view(), ...button) {
  <button
    class="ghost icon"
    aria-label={label}
    data-tip={label}
    on.click={commands.run(command)}
    ...
  >
    children()
  </button>
}

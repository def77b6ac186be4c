// The words and controls above and below the board.
import icons { Icon }
import extra/zoomable/buttons
import widgets/tooltips
import ./camera
import ./commands { Action }
import ./explainer
import ./feedback
import ./patterns { Pattern }
import ./plan { Depth, line_count }
import ./report
import ./session
import ./viewport { most_zoom }

const depths: [Depth; _] = [3, 4, 5, 6, 7, 8]

pub view Masthead() {
  <header>
    <h1>"The Great Crossover Board"</h1>
    <Words/>
    <dl>
      <div><dt>"Streams"</dt><dd>"{session.stream_count}"</dd></div>
      <div><dt>"Delivered"</dt><dd>{session.exchange.delivered.with_commas()}</dd></div>
      <div><dt>"Astray"</dt><dd>{session.exchange.astray.with_commas()}</dd></div>
    </dl>
  </header>
}

// A step takes the notice's place. It's a new element, so that a screen reader hears step 0 even
// though it has the notice's own words.
view Words() {
  live is_quiet = session.is_operators_notice and not explainer.is_open

  <div class="words">
    <p class="notice" aria-live={if @is_quiet { "off" } else { "polite" }}>
      if explainer.words is some(words) { <span>{words}</span> } else { {session.notice} }
    </p>
    <p class="hint">
      if explainer.step is some(step) {
        <strong role="status">{explainer.remark}</strong>
        <span>{report.step_hint(step, feedback.pointed_input)}</span>
      } else {
        "Drag an input to an output, then press Explain or E. Click a switch to jam it. Scroll or pinch to zoom."
      }
    </p>
  </div>
}

pub view Controls() {
  <footer>
    <Sizes/>
    <Patterns/>
    <Settings/>
    <Tools/>
    <tooltips.Tooltips/>
  </footer>
}

view Sizes() {
  <div class="segmented" role="group" aria-label="Lines">
    for depth in depths {
      <button
        aria-label="{line_count(depth)} lines"
        aria-pressed={depth == session.depth}
        data-tip="Start again with {line_count(depth)} lines"
        on.click={commands.run(:operate(:size(depth)))}
      >
        "{line_count(depth)}"
      </button>
    }
  </div>
}

view Patterns() {
  <div role="group" aria-label="Patterns">
    for pattern in Pattern.all {
      <button
        class="ghost"
        data-tip={pattern.summary}
        on.click={commands.run(:operate(:pattern(pattern)))}
      >
        {pattern.label}
      </button>
    }
  </div>
}

view Settings() {
  <div class="settings">
    <label>
      "Traffic"
      <input
        type="range"
        min="0"
        max={line_count(session.depth)}
        key={session.depth}
        value={session.stream_count}
        on.input={commands.run(:operate(:traffic(value)))}
      />
    </label>
    <label data-tip="Makes calls of its own while you leave the board alone">
      <input
        type="checkbox"
        role="switch"
        checked={session.has_operator}
        on.change={commands.run(:operate(:operator))}
      />
      "Operator"
    </label>
  </div>
}

view Tools() {
  // An explanation has a Play of its own.
  live play_label = if explainer.is_open { "Play the board" } else { "Play" }

  <div class="tools">
    <button
      disabled={session.latest is none}
      data-tip="Go through the latest call, one flip at a time"
      on.click={commands.run(:explain)}
    >
      "Explain"
    </button>
    <Tool label="Undo" command={:operate(:undo)} disabled={not session.can_undo}>
      <Icon name={icons.undo_2}/>
    </Tool>
    <Tool label="Dial a call" command={:operate(:dial)}><Icon name={icons.phone}/></Tool>
    <Tool label="Repair" command={:operate(:repair)} disabled={session.jams.is_empty()}>
      <Icon name={icons.wrench}/>
    </Tool>
    <Tool label={if session.is_paused { @play_label } else { "Pause" }} command={:operate(:pause)}>
      <Icon name={if session.is_paused { icons.play } else { icons.pause }}/>
    </Tool>
    <Tool label="How it works" command={:help}><Icon name={icons.info}/></Tool>
    <buttons.Buttons
      can_zoom_in={camera.viewport.zoom() < most_zoom}
      can_zoom_out={camera.viewport.zoom() > 1.0}
      on.zoom={camera.zoom(value)}
    />
  </div>
}

view Tool(label: Str, command: Action, children: view(), ...button) {
  <button
    class="ghost icon"
    aria-label={label}
    data-tip={label}
    on.click={commands.run(command)}
    ...
  >
    children()
  </button>
}

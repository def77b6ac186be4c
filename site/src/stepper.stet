// The controls of an explanation.
import ./commands
import ./explainer

// A button that has nowhere to go only says that it's disabled, so that it keeps the keyboard.
pub view Stepper() {
  live is_at_end = explainer.number == explainer.last_number

  <div class="stepper" role="group" aria-label="Explanation">
    <button aria-disabled={explainer.number == 0} on.click={explainer.go_to(explainer.number - 1)}>
      "Back"
    </button>
    <button class="play" aria-disabled={@is_at_end} on.click={explainer.toggle_play()}>
      if explainer.is_playing { "Stop" } else { "Play" }
    </button>
    <button
      class="primary"
      aria-disabled={@is_at_end}
      on.click={explainer.go_to(explainer.number + 1)}
    >
      "Next"
    </button>
    <input
      type="range"
      aria-label="Step"
      autofocus
      min="0"
      max={explainer.last_number}
      value={explainer.number}
      on.input={explainer.go_to(value)}
    />
    <p class="broken" role="status">"Broken: {explainer.step?.broken().size else 0}"</p>
    <button on.click={commands.run(:back_out)}>"Close"</button>
  </div>
}

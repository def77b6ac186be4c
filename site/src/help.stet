// Tells a newcomer what the board is, and how to use it.
import widgets/dialog

// `children` is the list of keys.
pub view Help(children: view(), on.close) {
  <dialog.Dialog class="help" aria-label="How it works" on.close={on.close()}>
    // Otherwise Close would get the keyboard, and the help would be scrolled down to it.
    <h2 tabindex="-1" autofocus>"How it works"</h2>
    <p>
      "This is a Benes network. Each switch passes its two lines straight (slate) or crossed (brass). "
      "The first column sends every stream to the upper or the lower half of the board, and the last column collects it from there. "
      "Each half is a smaller board of the same kind."
    </p>
    <p>
      "A new stream may find that its two ends have chosen different halves. Flipping one switch mends that, "
      "but moves the stream that shares it, whose other end then has to flip too. "
      "A gold spark shows this chain of conflicts. It always comes to an end, so only a jammed switch can stop a call."
    </p>
    <p>
      "The changes then travel across the board behind the beads that have already set out, so none goes astray. "
      "It's easiest to follow on 8 or 16 lines, with the traffic full."
    </p>
    <p>
      "Click an input to hang it up or to make a call. Drop one on a busy output, and the two streams trade."
    </p>
    <p>
      "Or tab to the board, and move by the arrow keys, Home, End, Page Up and Page Down. "
      "Enter clicks, and Space picks a stream up and drops it."
    </p>
    <p>
      "Explain, or E, stops the board and goes through the latest request that flipped a switch, one flip at a time. "
      "Each stream is drawn from both its ends, and is broken until they meet in the middle column. "
      "Move by Back, Next, Play or the slider, which takes the arrow keys, or click an input to find its next flip."
    </p>
    <p>
      "Undo, or U, takes back the latest request that changed anything, and puts every stream back on the route that it had. "
      "It goes back one step. If a switch that it needs has been jammed, free that first."
    </p>
    children()
    <footer><button on.click={on.close()}>"Close"</button></footer>
  </dialog.Dialog>
}

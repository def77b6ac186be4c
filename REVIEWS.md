# Reviews

## 2027-01-09, at 0939eea (after Undo)
Two small bugs were found, both in what the page shows. No route was wrong, no bead went astray, and nothing panicked.

### Bugs
1. **The help opens at its end.**
   - Input: in a window of 1280×720 or 390×844, press ?.
   - Right: it opens at its title and first paragraph, which is the only place that tells a newcomer what the board is.
   - Seen: it opens scrolled to the bottom, with the title and the opening text out of sight. At 1280×720 the first words are the tail of the second paragraph, "stop a call." At 320×568 the title is 787 pixels above the window, and little shows but Undo and the keys. It also happens at 1440×800 and 1024×768, but not at 1920×940.
2. **A switch's label doesn't tell of a flip that's coming, if another will flip it back.**
   - Input: on a new board of 8 lines with the operator off, drag input 1 to output 4. Two seconds later press U, click switch 4 of column 5, and keep pointing at it.
   - Right: the label says that the switch is still due to move. README says, "Until a change has crossed the board, the label tells of both what's there and what's coming."
   - Seen: for over three seconds it says "Jammed straight. Click to free it", just as for a switch that's stuck. Then the switch flips to crossed, and two seconds later flips back. README allows those moves, but the label hides them.

### For the owner to decide
Each was seen, and each could be what you want. They start on a new board of 8 lines, unless they say otherwise.
1. **Should nudging the traffic up and back use up Undo?** Drag 1 to 4, turn Traffic to 7 and back to 6, and press U. Every stream is as it was before the nudge. In five tries of six, Undo only put back a switch that no stream was using ("Undone. 1 switch flips."), and the call could no longer be taken back. In the sixth it took back the call. Which you get depends on the random output of the seventh stream.
2. **Should a jam disable Undo without a word?** After a Scatter on a new board of 256 lines, jamming any one of 656 of the 1,920 switches does. Only the help says why, and nothing says which of several jams is in the way.
3. **Should Undo be in sight on a phone that's on its side?** At 667×375, 844×390 and 932×430 it's past the right edge, and the row of controls has to be scrolled. The ticket asks that the controls fit on a phone. Upright, they do.
4. **Should the notice and Explain give the same count?** On 256 lines at full traffic, with no jam, a Scatter said "800 switches flip", and its explanation ended at "Flip 1056 of 1056". Switches that flip and flip back make up the difference, and the page doesn't say so.
5. **Should Undo put out the spark of the call that it takes back?** Pause, drag 1 to 4, press U, and play. The spark then rings that call's three switches, though none of them will flip.

The needless refusals that you've already accepted are still there. With each switch of a new 8-line board jammed in turn, 8 of the 1,040 possible calls are refused, and some setting would carry each of them. One is 4 to 6, with switch 3 of column 3 jammed.

### What was tried
- **The rules, on 8 to 256 lines:** about 24,000 random calls, patterns, operator's moves, runs of traffic, jams, repairs, waits and undos. Routes were compared before each request and after its undo, and every step of every explanation was put into words. Also Scatter on 256 lines with up to 600 jams.
- **The page, in Chromium on a software GPU:** 210 random drags, clicks, patterns, changes of traffic, jams, pauses, explanations and undos, against a model of Undo.
- **Two things at once:** U and E during a drag and behind a dialog, U while the keyboard holds a stream, a second finger or a canceled touch during a drag, E during Play, and losing the GPU under an explanation.
- **Edges:** odd numbers in the dial, an explanation of 1,056 flips and then one of three, and windows from 100×100 to 1920×1080.
- **Not tried:** a real GPU, a real phone, a screen reader, or any browser but Chromium.

## 2027-01-09, at 0b15f4e (a second look, at the same code)
This looked where the review above didn't: a touch screen, the mouse and keys together, focus, and a long run. Four bugs were found, all in the page, and three of them on a phone. No bead went astray, and nothing panicked.

"A touch screen" here means that the page can tell that it has one, as after `tab.add_touch_screen()` in a test. A narrow window with a mouse has smaller controls and words.

### Bugs
1. **The controls don't fit on an upright phone with a touch screen.**
   - Input: open the page with a touch screen, at 360×740 or 320×568.
   - Right: every control is on the screen. The ticket says, "The controls should stay in one row at 1,280 pixels, and fit on a phone."
   - Seen: the bottom row is about 394 pixels wide, runs off both edges, and can't be swiped into view. At 320, Show all is wholly off the screen, Explain reads "lain", and Tartan and Scatter are clipped. At 360, half of Show all and a quarter of Explain are gone. Both are clipped at 375, and just at 390. It fits at 402 and up. With a touch screen at 1280×800, the controls take two rows.
   - So "Upright, they do", in question 3 above, holds only with a mouse.
2. **On a phone, the pointer's label runs off the screen.**
   - Input: with a touch screen at 360×740, on a new board of 8 lines with the operator off, drag input 1 to output 4 and hold it there. Or, at 390×844, hold a finger on switch 2 of column 3.
   - Right: the whole label can be read. It's the only place that says what a drop will do, and README says, "Before you drop it, you see which streams would make way."
   - Seen: the drag's label starts 40 pixels left of the screen, which hides the start of both lines, and with it the number of switches that flip. At 390 it starts 10 pixels off, or 52 with the finger over column 5. The switch's label ends at "A crossed switch. Click".
3. **On a phone, a tap on the inner end of an input jams a switch.**
   - Input: with a touch screen at 390×844, on a new board of 256 lines, press Zoom in four times and bring the inputs into view. Input 13 is a red bar 140 pixels long. Tap it 15 pixels from its right end.
   - Right: "Input 13 hangs up", since the input is what's drawn there. README lists "the pointer finds what's drawn under it" as tested.
   - Seen: "1 switch is jammed, so some requests may be refused." The bar is drawn over the edge of a switch, and about its last eighth counts as that switch. On 64 and 128 lines, an input's very end is taken for a switch too.
4. **Closing an explanation by U, P, O or R leaves the keyboard nowhere.**
   - Input: on a new board of 8 lines, drag input 1 to output 4. Press E, U and the down arrow, as in the ticket's case 6.
   - Right: the arrow moves the cursor. README says of an explanation, "Closing it puts the keyboard on the board", and Escape does.
   - Seen: nothing has the focus, and the arrow does nothing. Tab goes to "8 lines", past the board, and that's the button which starts a new one.

### For the owner to decide
Each was seen, and each could be what you want.
1. **Should a nudge of the mouse take a stream from the keyboard?** On a new board of 8 lines, leave the mouse over a switch and tab to the board. Press Home, Space and the down arrow three times, so that input 1 is held over output 4. Move the mouse one pixel, and press Space to drop it. No call is made, and the switch is jammed instead.
2. **Should Enter move to another input?** On a new page with 8 lines, click input 5, and press Enter twice. The first acts on input 5, which the mouse is over. The second hangs up input 1, where the keyboard's cursor was.
3. **Should a long press count as a tap?** A finger has to press to see a label. Lifting it in place after two seconds of reading hangs up the input, or jams the switch.
4. **Should a new board keep the old zoom?** Zoom in on the outputs of 256 lines, and press "8". The new board opens with its inputs out of sight.

### What was tried
All but the last ran on the built site, in Chromium on a software GPU, with a real clock.
- **Layout:** 16 sizes from 320×568 to 1366×1024, with a touch screen and without, and with an explanation open and closed. Also the dial on a small phone, and no WebGPU.
- **The pointer:** right and middle buttons, the right button and the wheel during a drag, a click that wobbles, a drop outside the board, and swipes and taps at full zoom.
- **The keys:** Ctrl and Shift with U, a key held down, keys after a slider or a button that has just been disabled, and Escape from the help over an explanation.
- **A long run:** an hour of the operator on 256 lines, with the clock sped up. It delivered 5.6 million beads with none astray, and the page's heap stayed level.
- **Speed on 256 lines, with the drawing left out:** no frame took over 62 ms in a Scatter, a drag, an explanation of 812 flips, or sweeps of Traffic in a pause.
- **Refusals on full boards of 16, 64 and 256 lines,** with 1 to 20 random jams: 12,000 calls and 7,200 patterns. On 256 lines, five jams refused no call in 1,000, and 45 patterns in 600. How many of those were needless wasn't worked out.
- **Not tried:** a real GPU, a real phone, a screen reader, or any browser but Chromium. The first review's two bugs weren't tried again, since the code hasn't changed.

# Reviews

## 2027-01-09, at 0939eea (after Undo)
Two small bugs were found, both in what the page shows. No route was wrong, no bead went astray, and nothing panicked.

### Bugs
1. **The help opens at its end.**
   - Input: in a window of 1280×720 or 390×844, press ?.
   - Right: it opens at its title and first paragraph, which is the only place that tells a newcomer what the board is.
   - Seen: it opens scrolled to the bottom, with the title and the opening text out of sight. At 1280×720 the first words are the tail of the second paragraph, "stop a call." At 320×568 the title is 787 pixels above the window, and little shows but Undo and the keys. It also happens at 1440×800 and 1024×768, but not at 1920×940.
2. **A switch's label doesn't tell of a flip that's coming, if another will flip it back.**
   - Input: on a new board of 8 lines with the operator off, drag input 1 to output 4. Two seconds later press U, click switch 4 of column 5, and keep pointing at it.
   - Right: the label says that the switch is still due to move. README says, "Until a change has crossed the board, the label tells of both what's there and what's coming."
   - Seen: for over three seconds it says "Jammed straight. Click to free it", just as for a switch that's stuck. Then the switch flips to crossed, and two seconds later flips back. README allows those moves, but the label hides them.

### For the owner to decide
Each was seen, and each could be what you want. They start on a new board of 8 lines, unless they say otherwise.
1. **Should nudging the traffic up and back use up Undo?** Drag 1 to 4, turn Traffic to 7 and back to 6, and press U. Every stream is as it was before the nudge. In five tries of six, Undo only put back a switch that no stream was using ("Undone. 1 switch flips."), and the call could no longer be taken back. In the sixth it took back the call. Which you get depends on the random output of the seventh stream.
2. **Should a jam disable Undo without a word?** After a Scatter on a new board of 256 lines, jamming any one of 656 of the 1,920 switches does. Only the help says why, and nothing says which of several jams is in the way.
3. **Should Undo be in sight on a phone that's on its side?** At 667×375, 844×390 and 932×430 it's past the right edge, and the row of controls has to be scrolled. The ticket asks that the controls fit on a phone. Upright, they do.
4. **Should the notice and Explain give the same count?** On 256 lines at full traffic, with no jam, a Scatter said "800 switches flip", and its explanation ended at "Flip 1056 of 1056". Switches that flip and flip back make up the difference, and the page doesn't say so.
5. **Should Undo put out the spark of the call that it takes back?** Pause, drag 1 to 4, press U, and play. The spark then rings that call's three switches, though none of them will flip.

The needless refusals that you've already accepted are still there. With each switch of a new 8-line board jammed in turn, 8 of the 1,040 possible calls are refused, and some setting would carry each of them. One is 4 to 6, with switch 3 of column 3 jammed.

### What was tried
- **The rules, on 8 to 256 lines:** about 24,000 random calls, patterns, operator's moves, runs of traffic, jams, repairs, waits and undos. Routes were compared before each request and after its undo, and every step of every explanation was put into words. Also Scatter on 256 lines with up to 600 jams.
- **The page, in Chromium on a software GPU:** 210 random drags, clicks, patterns, changes of traffic, jams, pauses, explanations and undos, against a model of Undo.
- **Two things at once:** U and E during a drag and behind a dialog, U while the keyboard holds a stream, a second finger or a canceled touch during a drag, E during Play, and losing the GPU under an explanation.
- **Edges:** odd numbers in the dial, an explanation of 1,056 flips and then one of three, and windows from 100×100 to 1920×1080.
- **Not tried:** a real GPU, a real phone, a screen reader, or any browser but Chromium.

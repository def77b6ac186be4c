# The Great Crossover Board

Hundreds of bead streams cross a Benes network: 256 lines, and 1,920 two-way switches in 15 columns. Ask for a connection, and the board follows the chain of conflicts, flips alternate switches to make room, and sends the change across behind the beads that have already set out. The inputs are dyed in bands, so the wires weave a plaid, and the disturbed routes glow.

    stet run     # serves it at http://127.0.0.1:8080, for a browser that has WebGPU
    stet test    # runs the tests, which need Chromium
    stet prove   # proves the rules

## What you can do
- **Drag an input to an output.** Before you drop it, you see which streams would make way. Afterward, a gold spark replays the chain of conflicts. A busy output can be dragged to another too.
- **Click an input** to hang it up, or to give it a free output. **Point** at a thread to follow it. Until a change has crossed the board, the label tells of both what's there and what it will end up as. So a switch's label doesn't tell of a coming flip that another will put back.
- **Click a switch** to jam it. That changes no route, but later calls have to do without moving it, and may be refused.
- **Press Explain, or E,** to step through the latest request that flipped a switch, one flip at a time. See below.
- **Press Undo, or U,** to take back the latest request that changed anything. See below.
- **Reweave the whole board** in a pattern, change the traffic, or go down to 8 lines to see each switch at work. A new size starts a new board, which keeps the zoom.
- **Scroll or pinch** to zoom, and drag to pan. Press D to dial a pair by number, P to pause, and ? for help, which always opens at its title.
- **Tab to the board** to do all that by keys. The arrows, Home, End, Page Up and Page Down move a cursor, which the view follows. Enter clicks, and Space picks a stream up and drops it.
- **Or just watch.** An operator makes calls of its own. It waits while you have hold of anything, and rests for 30 seconds after each of your calls.

Where the brief was silent:
- A busy input that's dropped on a busy output trades with the stream that had it. An idle input has nothing to trade, so it's steered to the nearest free output. The dial refuses that call instead. Nobody is cut off by another's call.
- A new board's idle inputs make dark stripes, which wear away as the operator hangs up one caller to start another. Turning the traffic down hangs streams up too.
- A click or more traffic picks free outputs at random. If jams stop that, each new stream takes the output that its wire already leads to.
- Other streams make way for a single call or trade only if it has no clear path.
- The spark sits out a request of more than 120 flips, which would only be a scribble. Explain has them all.
- Damage is a jam. The switch still passes beads, but can't move. A jam travels as any change does, so the switch first makes any move that was already due.
- Moving the mouse takes over from the keyboard, and lets go of a stream that it held.
- After a click, Enter acts where the mouse is, and then returns to the keyboard's cursor.
- A long press counts as a tap.
- It opens paused for someone who has asked for reduced motion.

## On a phone
Upright, at 320 pixels or wider, every control is wholly on the screen. Buttons get narrower to fit, and never shorter. On its side there's one row to swipe, which starts with Explain, Undo and the help, though Tab keeps its usual order. With a touch screen, 1,280 pixels take two rows.

The pointer's label is always whole on the screen, and clear of the point that you're touching. It wraps if it must, and one that names about ten earlier outputs or more is in small print. The lines' numbers and the edges' names are part of the board, and slide out of view with it when you zoom.

A tap takes what's drawn under it. On a narrow board an input or an output lies over part of the next switch, and that part counts as the input or output. The rest of the switch can still be tapped, and the keys always reach it. As on any screen, a near miss counts: an input or an output also takes its margin and most of its wire, and a switch takes three pixels on each side.

## Explaining a call
An explanation shows the request, yours or the operator's, with the streams and jams of that moment. Meanwhile the real board and the operator stand still, and the board takes no calls or jams. Close or Escape brings it back, and so does any of the page's other controls but zoom and help.

- **Step 0** has the request's notice and the old switches. Each later step makes one of the flips that the board made, and says why: a conflict, the middle column, a second try after a jam, or a clear path. They're in the board's order, except that a clear path's go from the outer columns inward, left before right and top before bottom.
- **Back, Next and the slider** move between steps, and Play takes one every three seconds. Clicking an input goes to the next flip that names it.
- **Each stream is drawn from both ends** to the middle column. If the parts don't meet, it's broken, and each loose end has a cross.
- **The step's switch** is ringed in gold, with dashes back along its chain. Its streams are bright and numbered, and a conflict's two halves are shaded.

Two things must always hold. An explanation tells the truth about the request, in its words and its picture. And explaining changes no route, jam, bead or count on the real board.

Where the ticket was silent:
- A step's words take the notice's place above the board, and the hint tells of the input that you point at, so no label covers the switch.
- It opens with the keyboard on the slider, where the arrows, Home and End move between steps. Closing it, by any key or button, puts the keyboard on the board, once the dial has closed if that was opened. Only the Traffic slider keeps the keyboard, so that you can go on turning it. Pressing Explain again goes back to step 0.
- Moving to a step by hand stops Play.
- At step 0 the broken streams are the bright ones. They're numbered if there are only one or two.
- A zoomed view centers on each step's switch, and so do the zoom buttons. An explanation never zooms by itself.
- A second try has its halves shaded too, and the conflicts that it causes are drawn as part of its chain.
- A number at the right edge is the output's. The step's second stream is thinner, since on a large board the two may share a color.
- Explain may count more flips than the notice, since a switch may flip and flip back.
- The counts at the top are still the real board's.

The edges are labeled "Inputs" and "Outputs", and on 8 and 16 lines each input has its own color.

## Taking a request back
Undo takes back the latest request that changed anything, yours or the operator's: a drag, a dialed call, a click on an input, a pattern or the traffic. Changes of traffic with no other request between them count as one. There's one step back, and no redo, so Undo is disabled on a new board and just after an undo.

An undo has no spark of its own, and doesn't put one out. Explain passes over it. Otherwise it's like any request of yours: it closes an explanation, the streams that move glow, and the operator rests. Its notice is "Undone." and the usual count.

Two things must always hold. After an undo, the streams and their routes are exactly those from before the request that it took back. And what's kept for Undo has no say in how any other request is routed.

Where the ticket was silent:
- A jam isn't a request, so Undo neither sets nor frees one, and never moves a jammed switch. If a switch on an old route has been flipped and then jammed, Undo is disabled until it's freed. Only the help says why.
- Switches that no stream used go back too, so the same call makes the same flips again. One that has been jammed stays as it is, and doesn't stop the undo.
- Any other request separates two changes of traffic, even if it's refused or changes nothing. A jam doesn't.
- Changes of traffic that end with every stream and switch as they began have changed nothing, so Undo takes back the request before them. But traffic that's nudged up and back uses up Undo if it flipped a switch.
- While Undo is disabled, U does nothing, and leaves an explanation open.
- The button is an arrow beside Explain, with a tooltip, since the row has no room for another word.

## The rules
These are proved, for every size of board and any order of requests, jams and waits, except where they say otherwise. The names in parentheses are where to find the claims.

A request changes the board's *plan* at once: the routes that new beads are to take. The real switches follow as the change crosses the board. Time goes in *ticks*, a few to the second.

1. **Any pairing of inputs with distinct outputs is accepted on an undamaged board,** and every stream's route then ends at its own output (`Plan` and `Plan.rearrange`). Routing it, counting its flips and keeping it for Explain and Undo all finish without a panic (`Change.between`, `report.outcome`, `Explanation.new` and `History.add`). A new board is undamaged, no request damages it, and a repair frees every switch.
2. **No two streams share a wire.** However the switches are set, routes from different inputs never meet (`routes_stay_apart`), and nor do beads that set out together (`Rank`). While a change passes, one stream's first beads may follow another's last along a wire.
3. **Every bead reaches the output that it was sent to.** At each tick, every busy input launches a bead for its output, and every bead moves on. A bead changes line only by going through a real switch (`Board.tick`). Each is counted as delivered when it leaves, and none as astray. A request or a jam by itself moves no bead and no real switch (`Exchange`).
4. **On a damaged board, a request is either carried in full, or refused with no stream or switch changed.** The plan never moves a jammed switch. A request that needs no flip is never refused (`Plan.rearrange`), and nor is a click on an input or a change of traffic (`Exchange.request_inputs`). For an undo, see rule 13.
5. **A jam changes nothing else, and holds its switch still once it gets there.** Setting or freeing one changes no route, no switch's setting and no other jam (`Plan.set_jammed`). A jam is shown at once, but crosses the board with the beads, so its switch may first make the moves that were on their way. After that it doesn't move until it's freed (`Board`).
6. **A stream in nobody's way keeps its route.** If a call or a trade can be carried with every other stream left on its route, then it's accepted, and no other stream moves (`Plan.rearrange`). That covers every drag, click and dialed call, but not a request that gives three or more streams new outputs. A stream is said to make way exactly when it kept its output and changed its route (`Change.between`).
7. **The chains account for every switch that a request moves.** Making their flips turns the old plan's switches into the new one's, and none is of a jammed switch (`Plan.rearrange`). A switch may flip and flip back, even on an undamaged board, so Explain can have more flips than the notice counts. A chain of conflicts goes left and right by turns (`Chain`), each time to the far end of the stream that the last flip moved (`Layer.mend`). An undo has no chains.
8. **Nobody is cut off by another's call.** After a call, every input that had a stream still has one. A call is turned down for that reason only if an idle input asks for a busy output (`Pairing.connect`). A click, the traffic, the operator and Undo may still hang streams up.
9. **No pattern hangs up a stream or starts one,** whether it's yours or the operator's (`Pattern.applied_to`, `weave` and `request_for`). That each stream goes to the output that the pattern gives it is only tested.
10. **The operator hangs up one input at a time, and names it.** After its rest it may move or hang up anybody's stream. But each of its requests either keeps the same inputs busy, or hangs up just one and has words that begin "Input N hangs up" (`request_for`).
11. **An explanation goes from the switches before its request to those after it,** and ends with no stream broken (`goes_from_before_to_after`). Each step moves just its own switch, which isn't jammed, and changes no jam (`changes_one_switch`). A stream is broken exactly when its wire doesn't lead to its output (`Step.broken`). Which request is explained, and the order of its flips, are only tested.
12. **The real board stands still under an explanation.** While one is open, no time passes for the beads or the operator (`let_time_pass`), and a click or a drop on the board makes no request and no jam (`click_or_drop`). That its own controls leave the real board alone, and that the others close it first, is only tested.
13. **After an undo, the streams and their routes are exactly those from before the request that it took back** (`Exchange.undo`). That's the latest request that changed a stream or a switch, with changes of traffic in a row counted as one (`History.has_added`). Every free switch goes back too, jammed ones stay as they are, and no spark starts. A new board has nothing to take back, and an undo leaves nothing. Otherwise, only a jam that blocks an old route can stop it (`Exchange.can_undo`).

The proofs share these gaps:
- **Most of the page round them is only tested.** That includes which request each control makes, passing on the operator's requests and words, which requests count as traffic, when Undo is disabled, and all that's drawn or written.
- **The routes in rules 6 and 13 are the plan's.** That the real switches end up set exactly as planned is only tested. Where the beads arrive is proved, by rule 3.
- **Only the work that rule 1 names is proved not to panic,** and not the code that calls it or starts the glow and the spark. That proof also takes it that the stack doesn't run out. No recursion is more than 16 calls deep.

These are checked as it runs, and a failure is a panic:
- That a request or a jam uses only the board's own lines.
- That a pattern names each output once.
- That some stream is drawn through each switch that an explanation flips.

These are only tested:
- Finding a way round jams when other streams have to make way.
- That a request which redirects 3 to 16 streams looks for clear paths too. A larger request doesn't look.
- That a conflict is mended by the shorter chain.
- The counts that the page gives of flips, of streams that make way and of broken streams.
- That the operator never says that an idle input was sent somewhere. A band with one busy input is reported as a single call, and any other that's partly idle as "3 of inputs 25–32 → outputs 97–104".
- That the pointer finds what's drawn under it, and that the keys reach all that it does.
- That the pointer, the keys, the dial, the patterns, the traffic and the operator ask for the pairings that they should, and that a drop does what its preview said.
- That an undo makes its streams glow, rests the operator and closes an explanation, and that Explain passes over it.
- That among undos, a request is routed just as it is by a plan that keeps nothing for Undo.
- That time passing makes ticks, at the right rate.
- That each step's words are true. A drawn test reads every sentence, and checks its switch, its streams and its reason by the rows of the picture.
- That no number covers a step's switch, and that the words and controls fit in 13 sizes of window.
- That the controls fit a touch screen, upright at 22 widths and on its side at four.
- That the pointer's label is whole and clear of the finger, all over the board on nine phones.
- That each dialog opens at its top, and that a wheel, a finger or keys reach its end, on ten screens.
- That whichever key closes an explanation, the keyboard ends up on the board.
- That the spark lands on the chains' switches, and that the streams which made way glow.
- All that's shown. Tests open the page on a software GPU, look for the threads, beads, switches, jacks, glow, rings, jams, halves and loose ends in the picture, and read the page's words. It hasn't been seen on a real GPU.

## Limits
- **A damaged board may refuse a call that it could have carried.** When other streams have to make way, the search round jams can give up too soon, since a complete one could take very long on 256 lines. Even one jam can cause a needless refusal: on 8 lines that was seen twice in 444 calls, each time with the jam in the middle column. With two to five jams it was under 1% of calls, and up to one refusal in six.
- **More streams may make way than had to.** The board follows the chain of conflicts, which is what people come to see, and doesn't search for the fewest. On 8 lines, up to 3% of calls move one or two too many, and about 1% of double trades that have clear paths miss them.
- **The inner steps of a large board need zooming.** On 256 lines an inner half is only a few pixels high. Its shade and the ring are drawn larger than life so that they can be found, but nearby loose ends run together until you zoom in, above all on a phone.
- **A switch may move without looking free,** if it's freed, moved and jammed again within one tick, as in a pause.

## The code
It's all in site/src.

| Part | Files, in the order to read them |
|-|-|
| The rules, in whole numbers | column, pairing, chain, layer (the chain of conflicts), router, hold, clear_path, reroute, restore, plan, rank, board |
| What happens on the board | exchange, change, history, patterns, operator |
| Explaining a request | flip, step, explanation |
| The picture | layout, scene, stage, threads, switches, beads, jacks, jams, marks, search, spotlight, tags, glow, tartan, film |
| The page | app, session, explainer, stepper, pointer, cursor, target, drag, hand, viewport, panels, labels, commands, dial, report |

The page uses Stet's look, icons, dialog, floating panel, tooltips, shortcuts, extra/gestures and extra/zoomable's buttons. It leaves `Zoomable` itself, which enlarges markup, since the canvas has to be redrawn sharp at each zoom and shares its drags with the jacks. It leaves extra/gestures' keys, since the arrows move the cursor. An explanation isn't a dialog, since that would shut off the board, the zoom and the other controls. It leaves toasts too, since news comes every few seconds and they would cover the outputs.

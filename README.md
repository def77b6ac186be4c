# The Great Crossover Board

This page is for anyone who wonders how an exchange connects everybody at once. Streams of beads cross a Benes network, a lattice of switches that each pass two lines straight or crossed. At full size it has 256 lines, and 1,920 switches in 15 columns.

Ask for a connection, and the board follows the chain of conflicts, flips alternate switches to make room, and sends the change across behind the beads that have already set out. The inputs are dyed in bands, so the wires weave a plaid, and the disturbed routes glow.

## Run it, and make a first call

    stet run     # serves the page at http://127.0.0.1:8080
    stet test    # runs the tests, which need Chromium
    stet prove   # proves the rules

Open that address in a browser that has WebGPU. The inputs are on the left and the outputs on the right, numbered from the top.

1. Turn off **Operator**, so that the board makes no calls of its own. Then press **8** for a new board of 8 lines.
2. Drag input 1 to output 4. Input 6 has that output, so the two trade. The notice above the board says:
   > Input 1 → output 4, trading with input 6. 3 switches flip, and 1 other stream makes way.
3. Press **Explain**, and then **Next**. The board stands still, and tells you of the first flip:
   > Flip 1 of 3: column 1, switch 1 is now crossed. Input 1 went into the upper half, but output 4 was fed from the lower. Input 2 moves too.
4. Press **Next** twice more, which leaves no stream broken, and then press **Close**.
5. Press **Undo**, the arrow beside Explain. Input 1 goes back to output 7, and the notice says:
   > Undone. 3 switches flip, and 1 other stream makes way.

## What is proved
A *request* is a call, a click on an input, a pattern, a change of traffic or a move of the operator's. It changes the *plan* at once, which is the routes that new beads will take, and the real switches follow as the change crosses the board. Time goes in *ticks*, a few to the second. The only damage is a *jam*: a switch that passes beads but can't move.

These rules must always hold. Unless they say otherwise, they're proved for every size of board and any order of requests, jams and waits, by the claims named in parentheses.

1. **Any pairing of inputs with distinct outputs is accepted on an undamaged board,** and every stream's route then ends at its own output (`Plan`, `Plan.rearrange`). Routing it, counting its flips and keeping it for Explain and Undo finish without a panic (`Change.between`, `report.outcome`, `Explanation.new`, `History.add`). A new board is undamaged, no request damages it, and a repair frees every switch.
2. **No two streams share a wire.** However the switches are set, routes from different inputs never meet (`routes_stay_apart`), and nor do beads that set out together (`Rank`). While a change passes, one stream's first beads may follow another's last along a wire.
3. **Every bead reaches the output that it was sent to.** At each tick, every busy input launches a bead for its output, and every bead moves on. A bead changes line only by going through a real switch (`Board.tick`). Each is counted as delivered when it leaves, and none as astray. A request or a jam by itself moves no bead and no real switch (`Exchange`).
4. **On a damaged board, a request is either carried in full, or refused with no stream or switch changed.** The plan never moves a jammed switch. A request that needs no flip is never refused (`Plan.rearrange`), and nor is a click on an input or a change of traffic (`Exchange.request_inputs`).
5. **Setting or freeing a jam changes no route, setting or other jam** (`Plan.set_jammed`). A jam is shown at once, but travels with the beads, so its switch may first make the moves that were already due. After that it doesn't move until it's freed (`Board`).
6. **A stream in nobody's way keeps its route.** If a call or a trade can be carried with every other stream left on its route, it's accepted, and no other stream moves (`Plan.rearrange`). That covers every drag, click and dialed call, but not a request that redirects three or more streams. A stream "makes way" exactly when it keeps its output and changes its route (`Change.between`).
7. **The chains account for every switch that a request moves,** and flip no jammed one (`Plan.rearrange`). A switch may flip and flip back, even on an undamaged board, so Explain can count more flips than the notice. A chain of conflicts goes left and right by turns (`Chain`), each time to the far end of the stream that the last flip moved (`Layer.mend`). An undo has no chains.
8. **Nobody is cut off by another's call.** After a call, every input that had a stream still has one. A call is turned down for that reason only if an idle input asks for a busy output (`Pairing.connect`). A click, the traffic, the operator and Undo may still hang streams up.
9. **No pattern hangs up a stream or starts one,** whether it's yours or the operator's (`Pattern.applied_to`, `weave` and `request_for`).
10. **The operator hangs up one input at a time, and names it.** It may move or hang up anybody's stream, but each of its requests either keeps the same inputs busy, or hangs up just one and begins "Input N hangs up" (`request_for`).
11. **An explanation goes from the switches before its request to those after it,** and ends with no stream broken (`goes_from_before_to_after`). Each step moves just its own switch, which isn't jammed, and changes no jam (`changes_one_switch`). A stream is broken exactly when its wire doesn't lead to its output (`Step.broken`). That its words and picture tell the truth is only tested.
12. **The real board stands still under an explanation.** No time passes for the beads or the operator (`let_time_pass`), and a click or a drop makes no request and no jam (`click_or_drop`). That its own controls change no route, jam, bead or count, and that the others close it first, is only tested.
13. **An undo restores exactly the streams and routes from before the request that it takes back** (`Exchange.undo`). That's the latest one, yours or the operator's, that changed a stream or a switch, with changes of traffic in a row counted as one (`History.has_added`). Every free switch goes back too, jams stay as they are, and no spark starts or goes out. A new board has nothing to take back, and an undo leaves nothing, so there's no second step and no redo. Otherwise, only a jam that blocks an old route can stop it (`Exchange.can_undo`). That what's kept for Undo has no say in how other requests are routed is only tested.

In rules 6 and 13 the routes are the plan's. Only the work named in rule 1 is proved not to panic, and not the code that calls it or starts the glow and the spark. That proof assumes that the stack doesn't run out, and no recursion is more than 16 calls deep.

Three things are checked as the program runs, and a failure is a panic. A request or a jam uses only the board's own lines, a pattern names each output once, and some stream is drawn through each switch that an explanation flips.

## What is only tested
Most of the page isn't proved, including all that's drawn or written, and the rules in the next section. The tests cover these things.

- **Routing.** The board searches for a way round jams when other streams have to make way, and mends a conflict by the shorter chain. A request that redirects 3 to 16 streams looks for clear paths too, and a larger one doesn't. The real switches end up set as planned, and ticks come at the right rate.
- **Requests.** Each control, each pattern and the operator ask for the right pairing, and the right requests count as traffic. A drop does what its preview said. The operator's words are passed on, and never say that an idle input was sent somewhere.
- **Words.** The counts of flips, of streams that make way and of broken streams are right. A test checks every sentence of random explanations against the rows of the picture.
- **The picture.** The spark lands on the chains' switches, the streams that made way glow, and no number covers a step's switch. Tests look for each part of the picture on a software GPU. It hasn't been seen on a real one.
- **Screens.** The words and controls fit 18 windows, and the controls fit a touch screen at 22 upright widths and four sideways. The label fits on nine phones. On ten screens, each dialog opens at its top, and a wheel, a finger or keys reach its end.

## How the page behaves
### Calls and jams
Drag an input to an output, or a busy output to another. Before you drop it, you see which streams would make way. Afterward a gold spark replays the chain of conflicts, unless the request had more than 120 flips. Explain has them all.

A busy input that's dropped on a busy output trades with its stream. An idle one is steered to the nearest free output, and the dial (D), which connects by number, refuses that call instead.

Click an input to hang it up or give it an output, and a switch to jam or free it. The patterns reweave the whole board, and less traffic hangs streams up. A click or more traffic picks free outputs at random. If jams stop that, each new stream takes the output that its wire already leads to.

### The board and its operator
On 8 and 16 lines each input has its own color. A new size starts a new board, which keeps the zoom. Scroll or pinch to zoom, and drag to pan. The lines' numbers and the names "Inputs" and "Outputs" may slide off the screen with a zoomed board.

The operator waits while you have hold of anything, and rests for 30 seconds after each of your requests. A new board's idle inputs make dark stripes, which wear away as it hangs up one caller to start another. It reports a band with one busy input as a single call, and any other that's partly idle as "3 of inputs 25–32 → outputs 97–104".

P pauses, and the page opens paused for someone who has asked for reduced motion. The help (?) always opens at its title.

### The pointer and the keys
Point at a thread to follow it. Until a change has crossed the board, the label tells of what's there and what it will end up as, and so not of a flip that another will put back. The label is always whole on the screen and clear of your finger. It wraps if it must, and is in small print if it names about ten earlier outputs or more.

A tap or a long press takes what's drawn under it. On a narrow board an input or an output covers part of the next switch, whose rest can still be tapped. A near miss counts: an input or an output also takes its margin and most of its wire, and a switch takes three pixels on each side.

Tab to the board, and the keys reach all that the pointer does. The arrows, Home, End, Page Up and Page Down move a cursor, which the view follows. Enter clicks, and Space picks a stream up and drops it. Moving the mouse takes over, and lets go of that stream. After a click, Enter acts where the mouse is, and then returns to the cursor.

### Explain
Explain (E) shows the latest request that flipped a switch, yours or the operator's, with the streams and jams of that moment. It passes over an undo. Pressing it again goes back to step 0, which has the request's notice and the old switches.

Each later step makes one flip, and says why: a conflict, the middle column, a second try after a jam, or a clear path. They're in the board's order, except that a clear path's go from the outer columns inward, left before right and top before bottom. A step's words replace the notice, and the hint replaces the label of the input that you point at. The counts at the top are still the real board's.

Back, Next and the slider move between steps, and clicking an input goes to the next flip that names it. Play takes a step every three seconds, until you move by hand. A zoomed view centers on each step's switch, as do the zoom buttons, but it never zooms by itself.

Each stream is drawn from both ends to the middle column, and a broken one has a cross at each loose end. The step's switch is ringed in gold, with dashes back along its chain. A conflict or a second try has its halves shaded, and a second try's chain includes the conflicts that it causes. The step's streams are bright and numbered, by output at the right edge, and the second is thinner. At step 0 the broken streams are the bright ones, and are numbered if there are only one or two.

The keyboard starts on the slider, where the arrows, Home and End move between steps. Close, Escape and all of the page's other controls but zoom and help close an explanation. The keyboard then goes to the board, once the dial has closed if that was opened. Only the Traffic slider keeps it, so that you can go on turning it.

### Undo
Undo (U) follows rule 13, so the same call then makes the same flips again. Like any request of yours, it makes the moved streams glow and rests the operator. Its notice is "Undone." and the usual count.

It's disabled when there's nothing to take back, or while a switch on an old route is flipped and jammed, and only the help says why. U then does nothing, and leaves an explanation open.

Any other request separates two changes of traffic, even if it's refused or changes nothing, but a jam doesn't. If they end with every stream and switch as they began, Undo takes back the request before them. Traffic that's nudged up and back still uses up Undo if it flipped a switch.

### On a phone
Upright, at 320 pixels or wider, every control is wholly on the screen. Buttons get narrower to fit, and never shorter. On its side there's one row to swipe, which starts with Explain, Undo and the help, though Tab keeps its usual order. At 1,280 pixels a touch screen has two rows. Undo is only an arrow with a tooltip, since the row has no room for a word.

## Limits
- **A damaged board may refuse a call that it could have carried.** When other streams have to make way, the search round jams can give up too soon, since a complete one could take very long on 256 lines. Even one jam can cause a needless refusal: on 8 lines that was seen twice in 444 calls, each time with the jam in the middle column. With two to five jams it was under 1% of calls, and up to one refusal in six.
- **More streams may make way than had to.** The board follows the chain of conflicts, which is what people come to see, and doesn't look for the fewest. On 8 lines, up to 3% of calls move one or two too many, and about 1% of double trades that have clear paths miss them.
- **The inner steps of a large board need zooming.** On 256 lines an inner half is only a few pixels high. Its shade and the ring are drawn larger than life so that they can be found, but nearby loose ends run together until you zoom in, above all on a phone.
- **A switch may move without looking free,** if it's freed, moved and jammed again within one tick, as in a pause.

## The code
It's all in site/src.

| Part | Files, in the order to read them |
|-|-|
| The rules, in whole numbers | column, pairing, chain, layer (the chain of conflicts), router, hold, clear_path, reroute, restore, plan, rank, board |
| What happens on the board | exchange, change, history, patterns, operator |
| Explaining a request | flip, step, explanation |
| The picture | layout, scene, stage, threads, switches, beads, jacks, jams, marks, spark, spotlight, tags, glow, tartan, film |
| The page and its controls | app, session, commands, panels, dial, help, explainer, stepper, report |
| The pointer and the view | pointer, cursor, target, drag, hand, clicks, feedback, labels, camera, viewport |
| Tests, besides each file's own | requests.tests (the rules' helpers), looking.tests (the page's helpers), fit.tests (fitting the screen) |

The page uses Stet's look, icons, dialog, floating panel, tooltips, shortcuts, extra/gestures and extra/zoomable's buttons. It leaves `Zoomable` itself, which enlarges markup, since the canvas has to be redrawn sharp at each zoom and shares its drags with the jacks. It leaves extra/gestures' keys, since the arrows move the cursor. An explanation isn't a dialog, since that would shut off the board, the zoom and the other controls. It leaves toasts too, since news comes every few seconds and they would cover the outputs.

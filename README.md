# The Great Crossover Board

Hundreds of bead streams cross a Benes network: 256 lines, and 1,920 two-way switches in 15 columns. Ask for a connection, and the board follows the chain of conflicts, flips alternate switches to make room, and sends the change across behind the beads that have already set out. The inputs are dyed in bands, so the wires weave a plaid, and the disturbed routes glow.

    stet run     # serves it at http://127.0.0.1:8080, for a browser that has WebGPU
    stet test    # runs the tests, which need Chromium
    stet prove   # proves the rules

## What you can do
- **Drag an input to an output.** Before you drop it, you see which streams would make way. Afterward, a gold spark replays the chain of conflicts. A busy output can be dragged to another too.
- **Click an input** to hang it up, or to give it a free output. **Point** at a thread to follow it.
- **Click a switch** to jam it, and see the routes go round it.
- **Reweave the whole board** in a pattern, change the traffic, or go down to 8 lines to see each switch at work. A new size starts a new board.
- **Scroll or pinch** to zoom, and drag to pan. Press D to dial a pair by number, P to pause, and ? for help.
- **Or just watch.** An operator makes calls of its own, and rests for 30 seconds after each of yours.

Where the brief was silent:
- A busy input that's dropped on a busy output trades with the stream that had it. An idle input has nothing to trade, so it's steered to the nearest free output. Nobody is cut off by another's call.
- Damage is a jam. The switch still passes beads, but can't move. A jam travels as any change does, so the switch first makes any move that was already due.
- It opens paused for someone who has asked for reduced motion.

## The rules
These are proved, for every size of board and any order of requests, jams and ticks.

1. **Any pairing of inputs with distinct outputs is accepted on an undamaged board.** The router ends, doesn't panic, and leaves every stream's route ending at its own output (`Plan` and `Plan.rearrange`). The proof leaves out running out of stack, though the recursion is at most 15 calls deep.
2. **No two streams share a wire.** However the switches are set, routes from different inputs never meet (`routes_stay_apart`), and no two beads that were launched together are ever on the same line (`Rank`). While a change passes, a wire has one stream's last beads ahead of another's first.
3. **Every bead reaches the output that it was sent to.** At each tick, every connected input launches a bead that's labeled with its output, every bead moves on by one slot, and each one that leaves is on the line of its label (`Board` and `Board.tick`). A request by itself moves no switch and no bead.
4. **On a damaged board, a request is either carried in full or refused with nothing changed,** and the router never plans to move a jammed switch (`Plan.rearrange`).

These are only tested:
- Finding a way round jams. The search isn't complete, so a damaged board may refuse a pairing that some setting could have carried.
- That a conflict is mended by the shorter chain, and that a stream in nobody's way keeps its route.
- That the pointer, the dial, the patterns and the operator ask for the pairings that they should. That those use only the board's own lines is checked on every request.
- All that's shown. Tests open the page on a software GPU, look for the threads, beads, switches, jacks, glow, rings and jams in the picture, and read the page's words. It hasn't been seen on a real GPU.

## The code
It's all in site/src.

| Part | Files, in the order to read them |
|-|-|
| The rules, in whole numbers | column, pairing, layer (the chain of conflicts), router, plan, rank, board |
| What happens on the board | exchange, change, patterns, operator |
| The picture | layout, scene, stage, threads, switches, beads, jacks, jams, marks, search, glow, tartan, film |
| The page | app, session, pointer, target, drag, hand, viewport, panels, labels, commands, dial, report |

The page uses Stet's look, icons, dialog, tooltips, shortcuts, extra/gestures and extra/zoomable's buttons. It leaves `Zoomable` itself, which enlarges markup, since the canvas has to be redrawn sharp at each zoom and shares its drags with the jacks. It leaves toasts too, since news comes every few seconds and they would cover the outputs.

// The board, and all that goes on round it: the clock that drives it, the counts of its beads, the
// history that Undo goes back to, and the glow and the sparks that a request leaves.
import random
import ./board { Board }
import ./change { Change }
import ./column { Line, max_lines }
import ./glow { Dye, Glow }
import ./history { History }
import ./pairing { Pairing }
import ./patterns { Pattern }
import ./plan { Depth, SwitchId, fits, has_jams_of, line_count }
import ./reroute { has_room, spares }
import ./router { all_follow, are_undamaged, carries }
import ./spark { Spark }
import ./tartan

const opening_seed = 3
const long_ago = -1000

// `phase` runs from 0.0 to 1.0 between one tick and the next. `thrown_at` has the tick at which
// each switch last moved.
pub type Exchange {
  pub readonly board: Board,
  pub readonly ticks: Int = 0,
  pub readonly phase: F64 = 0.0,
  pub readonly delivered: Int = 0,
  pub readonly astray: Int = 0,
  pub readonly sparks: List<Spark> = [],
  history: History = History(),
  glow: Glow,
  edits: Int = 0,
  thrown_at: List<[Int; max_lines]>,
}
  // Every bead reaches the output that it was sent to.
  claim @astray == 0
  claim @history.has_depth(@board.plan.depth)
  // Only a request changes what an undo would go back to.
  claim every method except [request, request_inputs, undo] { identical(@history, old @history) }
  // Whatever the page asks for, only a tick moves the beads, and then by one slot.
  claim every method { @board.has_moved_on(old @board, @ticks - old @ticks) }
  // Each stream launches a bead at every tick, and each bead is on the board until it's delivered.
  claim every method {
    launched = (@ticks - old @ticks) * (old @board).plan.pairing.stream_count()
    @delivered + @board.bead_count() == old @delivered + (old @board).bead_count() + launched
  }
  // A jam moves on with the beads, and holds its switch still once it's there.
  claim every method {
    @board.carries_jams(old @board, @ticks - old @ticks) and @board.keeps_stuck_switches(old @board)
  }
  // The picture is kept until the version changes, so the board mustn't change without it.
  claim every method {
    identical(@board, old @board) or @version() != (old self).version()
  }

// It opens with the board already full of beads.
pub fn Exchange.new(depth: Depth) -> Exchange {
  claim result.depth() == depth and are_undamaged(result.board.plan.columns)
  claim result.history.is_empty()

  var board = Board.new(depth), rng = random.new(opening_seed)
  streams = line_count(depth) * 27 / 32
  opening = Pattern.tartan.applied_to(patterns.striped(depth, streams), depth, edit rng)
  _ = request_on(edit board, opening) catch _ { panic("a new board is undamaged") }
  for _ in 0..board.slots.size { _ = board.tick() }
  Exchange {
    board,
    glow: Glow.new(board.slots.size),
    thrown_at: List.filled(board.columns.size, [long_ago; max_lines]),
  }
}

pub fn Exchange.request(edit self, wanted: Pairing, is_traffic: Bool = false) -> Change {
  claim if are_undamaged(old @board.plan.columns) or carries(old @board.plan.columns, wanted) {
    succeeds
  }

  claim if succeeds {
    identical(@board.plan.pairing, wanted)
  } else {
    identical(self, Exchange { ..old self, edits: @edits, history: @history })
      and @history.has_refused(old @history, is_traffic)
  }

  claim if succeeds {
    @history.has_added(old @history, old @board.plan, @board.plan, is_traffic)
  }

  claim if wanted.is_one_call_from(old @board.plan.pairing)
      and has_room(old @board.plan.columns, old @board.plan.pairing, wanted) {
    succeeds
      and spares(@board.plan.columns, old @board.plan.columns, old @board.plan.pairing, wanted)
  }

  claim all_follow(@board.plan.columns, old @board.plan.columns)
  claim if succeeds { result.accounts_for(old @board.plan, @board.plan) }
  claim identical(@board.columns, old @board.columns) and identical(@board.slots, old @board.slots)

  @edits += 1
  before = copy @board.plan
  change = request_on(edit @board, wanted) catch blocked {
    if not is_traffic { @history.end_traffic() }
    fail blocked
  }

  @history.add(before, @board.plan, is_traffic)
  @glow.stir(change)
  @sparks.push(Spark.new(change.chains, @depth()))
  change
}

// Starts and hangs up streams, for a caller who doesn't mind which outputs the new ones get.
pub fn Exchange.request_inputs(edit self, suggested: Pairing, is_traffic: Bool = false) -> Change {
  // No jam can stop it, and a stream that wasn't to move keeps its output.
  claim succeeds and @board.plan.pairing.has_inputs_of(suggested)
  claim every input: Line {
    if suggested.is_bystander(old @board.plan.pairing, input) {
      @board.plan.pairing.is_bystander(old @board.plan.pairing, input)
    }
  }

  // Otherwise it's like any request.
  claim @history.has_added(old @history, old @board.plan, @board.plan, is_traffic)
  claim if are_undamaged(old @board.plan.columns) { identical(@board.plan.pairing, suggested) }
  claim if suggested.is_one_call_from(old @board.plan.pairing)
      and has_room(old @board.plan.columns, old @board.plan.pairing, suggested) {
    identical(@board.plan.pairing, suggested)
      and spares(@board.plan.columns, old @board.plan.columns, old @board.plan.pairing, suggested)
  }

  claim all_follow(@board.plan.columns, old @board.plan.columns)
  claim if succeeds { result.accounts_for(old @board.plan, @board.plan) }
  claim identical(@board.columns, old @board.columns) and identical(@board.slots, old @board.slots)

  @request(suggested, is_traffic) catch _ { @request(@board.plan.as_wired(suggested), is_traffic) }
}

pub fn Exchange.can_undo(self) -> Bool {
  // Only a jam that leaves no way back can stop it.
  claim if @history.start is some(start) and @board.plan.has_way_back_to(start) { result }

  @history.start is some(start) and @board.plan.can_return_to(start)
}

// Takes back the latest request that changed anything. It's none if it can't.
pub fn Exchange.undo(edit self) -> Change? {
  claim (result is not none) == (old self).can_undo()
  claim if result is some(change) {
    old @history.start is some(start)
      and @board.plan.is_back_at(start)
      and change.names_disturbed(old @board.plan, @board.plan)
      and @history.is_empty()
  } else {
    identical(self, old self)
  }

  // It moves no jammed switch, and starts no spark.
  claim all_follow(@board.plan.columns, old @board.plan.columns) and identical(@sparks, old @sparks)
  claim identical(@board.columns, old @board.columns) and identical(@board.slots, old @board.slots)

  start = copy try @history.start
  if not @board.plan.can_return_to(start) { return none }

  @edits += 1
  before = copy @board.plan
  @board.return_to(start)
  @history = History()

  // The router had no part in it, so there are no chains, and no spark.
  change = Change.between(before, @board.plan, [])
  @glow.stir(change)
  change
}

pub fn Exchange.set_jammed(edit self, switch: SwitchId, is_jammed: Bool) {
  claim @board.plan.has_one_jam_set(old @board.plan, switch, is_jammed)
  claim identical(@board.columns, old @board.columns) and identical(@board.slots, old @board.slots)

  @edits += 1
  @board.set_jammed(switch.column, switch.line, is_jammed)
}

pub fn Exchange.repair(edit self) {
  claim are_undamaged(@board.plan.columns) and @board.plan.is_same_but_for_jams(old @board.plan)

  jams = @board.plan.jams()
  for done, switch in jams {
    // Only the plan's jams change, and those that are left are all in the rest of the list.
    invariant @board.plan.is_same_but_for_jams(old @board.plan)
    invariant identical(@board.columns, old @board.columns)
      and identical(@board.slots, old @board.slots)
    invariant @ticks == old @ticks and @delivered == old @delivered
    invariant identical(@board, old @board) or @edits > old @edits
    invariant @edits >= old @edits
    invariant every at, column in @board.plan.columns { has_jams_of(jams[done..], column, at) }

    spec before = @board.plan
    @set_jammed(switch, false)
    proof plan.one_jam_fewer(@board.plan, before, jams[done..])
  }
}

fn request_on(edit board: Board, wanted: Pairing) -> Change {
  require fits(wanted, board.plan.depth)

  before = copy board.plan
  chains = board.request(wanted)
  Change.between(before, board.plan, chains)
}

// Two moments that have the same version differ only in their phase.
pub data Version { depth: Depth, ticks: Int, edits: Int }

pub fn Exchange.version(self) -> Version {
  Version { depth: @depth(), ticks: @ticks, edits: @edits }
}

pub fn Exchange.depth(self) -> Depth { @board.plan.depth }

// A small board's gaps are wider, so it needs fewer ticks to keep its beads moving as fast.
pub fn Exchange.ticks_per_second(self) -> F64 { 2.0 + F64(@depth()) * 0.6 }

pub fn Exchange.advance(edit self, seconds: F64) {
  claim identical(@board.plan, old @board.plan)

  ticks = seconds * @ticks_per_second()
  for edit spark in @sparks { spark.advance(F32(ticks)) }
  @sparks.retain(spark => not spark.is_over())

  @phase += ticks
  while @phase >= 1.0 {
    invariant @board.has_moved_on(old @board, @ticks - old @ticks)

    @phase -= 1.0
    @tick()
  }
}

fn Exchange.tick(edit self) {
  claim @ticks == old @ticks + 1 and identical(@board.plan, old @board.plan)

  before = copy @board.columns
  for bead in @board.tick() {
    if bead.line == bead.sent_to { @delivered += 1 } else { @astray += 1 }
  }

  @ticks += 1
  @glow.tick()
  for at, column in @board.columns {
    for line in 0..line_count(@depth()) {
      if column.is_crossed(Line(line)) != before[at].is_crossed(Line(line)) {
        @thrown_at[at][line] = @ticks
      }
    }
  }
}

pub fn Exchange.ticks_since_throw(self, column: Size, line: Line) -> Int {
  @ticks - @thrown_at[column][line]
}

// How the stream from this input looks in this slot.
pub fn Exchange.dye(self, slot: Size, input: Line) -> Dye {
  @glow.dye(slot, input, tartan.color_of(input, @depth()))
}

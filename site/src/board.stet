// The board in motion: its switches as they stand now, and the beads that are crossing them.
//
// Time goes in ticks, and each tick moves every rank of beads on by one slot. A change of plan
// doesn't throw any switch at once. It rides with the next rank to be launched, and sets each
// column as it gets there, by when the beads that were launched earlier have all gone through.
import ./chain { Chain }
import ./column { Column, Line, exit }
import ./pairing { Pairing }
import ./plan { Depth, Plan, SwitchId, column_count, fits }
import ./rank { Bead, Rank }
import ./router { all_follow, are_undamaged, carries }

pub const slots_per_gap = 4

// The inputs are in slot 0, and the outputs are where one more column would be.
pub fn slot_of_column(column: Size) -> Int { (column + 1) * slots_per_gap }

// A rank has been through the column in its own slot, and all those before it.
pub fn columns_passed(slot: Int, column_count: Int) -> Int {
  min(slot / slots_per_gap, column_count)
}

// `settings` is how the switches were planned when the rank was launched.
pub type Slot {
  pub readonly rank: Rank,
  pub readonly change: List<Column>?,
  settings: ProofOnly<List<Column>>,
}
  claim @change is none or identical(@change, some(@settings))

// `plan` has the latest request. `columns` are the real switches, which lag behind it.
pub type Board {
  pub readonly plan: Plan,
  pub readonly columns: List<Column>,
  pub readonly slots: List<Slot>,
  pub readonly has_change_waiting: Bool = false,
}
  claim @columns.size == @plan.columns.size and @slots.size == slot_of_column(@columns.size) + 1
  claim every slot in @slots { slot.settings.size == @columns.size }
  // Every bead is on course, if the switches ahead of it are as they were planned at its launch.
  claim every at, slot in @slots { slot.is_on_course(columns_passed(at, @columns.size)) }
  // And they will be, since each column is set for the rank that's in it, and a rank that brings no
  // change needs the same settings as the one ahead.
  claim every at, column in @columns { identical(column, @slots[slot_of_column(at)].settings[at]) }
  claim every at in 1..@slots.size {
    @slots[at - 1].change is not none or identical(@slots[at - 1].settings, @slots[at].settings)
  }
  claim @has_change_waiting or identical(@plan.columns, @slots[0].settings)
  // A real switch stays still once its jam has reached it, for as long as it isn't freed.
  claim every method { @keeps_stuck_switches(old self) }

spec fn Slot.is_on_course(self, passed: Int) -> Bool {
  0 <= passed <= @settings.size
    and every bead in @rank.beads { exit(@settings[passed..], bead.line) == bead.sent_to }
}

// These are the same beads, from the same inputs and with the same labels.
spec fn are_same_beads(now: [Bead], before: [Bead]) -> Bool {
  now.size == before.size and every at, bead in now {
    bead.input == before[at].input and bead.sent_to == before[at].sent_to
  }
}

// Every bead has moved on by this many slots, unless that has taken it out by its output. Each new
// rank has a bead for every stream.
pub spec fn Board.has_moved_on(self, earlier: Board, ticks: Int) -> Bool {
  ticks >= 0 and @slots.size == earlier.slots.size and every at, slot in @slots {
    if at < ticks {
      slot.rank.serves(earlier.plan.pairing)
    } else {
      are_same_beads(slot.rank.beads, earlier.slots[at - ticks].rank.beads)
    }
  }
}

pub spec fn Board.bead_count(self) -> Int { @slots.sum(slot => slot.rank.beads.size) }

// The switch is jammed in the plan, and the ranks in this many slots set out knowing that.
pub spec fn Board.has_jam_traveled(self, switch: SwitchId, distance: Int) -> Bool {
  switch.column < @columns.size
    and @plan.columns[switch.column].is_jammed(switch.line)
    and every at, slot in @slots {
      (known, planned) = (slot.settings[switch.column], @plan.columns[switch.column])
      at >= distance
        or (known.is_jammed(switch.line)
          and known.is_crossed(switch.line) == planned.is_crossed(switch.line))
    }
}

// Its jam has reached the real switch.
pub spec fn Board.is_stuck(self, switch: SwitchId) -> Bool {
  @has_jam_traveled(switch, slot_of_column(switch.column) + 1)
}

// No switch that was stuck has moved, and each is still stuck unless the plan has freed it.
pub spec fn Board.keeps_stuck_switches(self, earlier: Board) -> Bool {
  @columns.size == earlier.columns.size and every switch: SwitchId {
    if earlier.is_stuck(switch) {
      (now, was) = (@columns[switch.column], earlier.columns[switch.column])
      now.is_jammed(switch.line)
        and now.is_crossed(switch.line) == was.is_crossed(switch.line)
        and (@is_stuck(switch) or not @plan.columns[switch.column].is_jammed(switch.line))
    }
  }
}

// Every jam that the plan still has is further on its way by this many slots.
pub spec fn Board.carries_jams(self, earlier: Board, slots: Int) -> Bool {
  every switch: SwitchId {
    every distance in 0..=earlier.slots.size {
      if earlier.has_jam_traveled(switch, distance) {
        @has_jam_traveled(switch, distance + slots)
          or (switch.column < @columns.size
            and not @plan.columns[switch.column].is_jammed(switch.line))
      }
    }
  }
}

pub fn Board.new(depth: Depth) -> Board {
  claim result.plan.depth == depth and are_undamaged(result.plan.columns)

  plan = Plan.new(depth)
  empty = Slot { rank: Rank.empty(), change: none, settings: proof_only(plan.columns) }
  slots = List.filled(slot_of_column(column_count(depth)) + 1, empty)
  Board { plan, columns: plan.columns, slots }
}

// Asks for a new pairing, which the next beads to be launched will follow.
pub fn Board.request(edit self, wanted: Pairing) -> List<Chain> {
  proved require fits(wanted, @plan.depth)
  claim if are_undamaged(old @plan.columns) or carries(old @plan.columns, wanted) { succeeds }
  claim if succeeds { identical(@plan.pairing, wanted) } else { identical(self, old self) }
  claim identical(@columns, old @columns) and identical(@slots, old @slots)
  claim all_follow(@plan.columns, old @plan.columns) and @carries_jams(old self, 0)

  chains = @plan.rearrange(wanted)
  @has_change_waiting = true
  chains
}

// Goes back to an earlier plan, which the next beads to be launched will follow.
pub fn Board.return_to(edit self, earlier: Plan) {
  proved require earlier.depth == @plan.depth and @plan.can_return_to(earlier)
  claim @plan.is_back_at(earlier)
  claim identical(@columns, old @columns) and identical(@slots, old @slots)
  claim all_follow(@plan.columns, old @plan.columns) and @carries_jams(old self, 0)

  @plan.return_to(earlier)
  @has_change_waiting = true
}

// A jam travels as any other change does, so a switch first makes the moves that are already due.
pub fn Board.set_jammed(edit self, column: Size, line: Line, is_jammed: Bool) {
  require column < @columns.size
  claim identical(@columns, old @columns) and identical(@slots, old @slots)
  claim @plan.has_one_jam_set(old @plan, SwitchId { column, line }, is_jammed)
  claim @carries_jams(old self, 0)

  @plan.set_jammed(column, line, is_jammed)
  @has_change_waiting = true
}

// Launches a rank, moves the others on, and returns the beads that have left by the outputs.
pub fn Board.tick(edit self) -> List<Bead> {
  // Every bead reaches the output that it was sent to.
  claim every bead in result { bead.line == bead.sent_to }

  // Each stream launches a bead to its output, and no bead is lost or held up on the way.
  claim @slots[0].rank.starts(@plan.pairing) and identical(@plan, old @plan)
  claim every at in 1..@slots.size {
    are_same_beads(@slots[at].rank.beads, (old @slots)[at - 1].rank.beads)
  }

  claim result == (old @slots)[@slots.size - 1].rank.beads
  claim @bead_count() + result.size == (old self).bead_count() + @plan.pairing.stream_count()
  claim @carries_jams(old self, 1)

  // A bead changes its line only by going through a real switch, as that switch now stands.
  claim every at in 1..@slots.size {
    every index, bead in @slots[at].rank.beads {
      line = (old @slots)[at - 1].rank.beads[index].line
      column = at / slots_per_gap - 1
      is_in_column = at % slots_per_gap == 0 and column < @columns.size
      bead.line == if is_in_column { @columns[column].pass(line) } else { line }
    }
  }

  arrived = @slots.pop() else panic("a board has slots")
  @slots.insert(0, Slot {
    rank: Rank.launch(@plan.pairing),
    change: if @has_change_waiting { @plan.columns } else { none },
    settings: proof_only(@plan.columns),
  })

  @has_change_waiting = false
  spec arriving = @slots
  prove every at in 0..@columns.size { arriving[slot_of_column(at)].is_on_course(at) }
  cross_columns(edit @slots, edit @columns)

  // A rank that has just crossed a column has one fewer ahead of it.
  prove every at in 0..@columns.size { @slots[slot_of_column(at)].is_on_course(at + 1) } by {
    prove identical(@columns[at], arriving[slot_of_column(at)].settings[at])
    stays_on_course(arriving[slot_of_column(at)], @slots[slot_of_column(at)], at)
  }

  arrived.rank.beads
}

proof fn stays_on_course(before: Slot, after: Slot, column: Size) {
  require before.is_on_course(column) and column < before.settings.size
  require after.is_past(before, before.settings[column])
  claim after.is_on_course(column + 1)
}

// Each rank that has come to a column sets it, if it brings a change, and then goes through it.
fn cross_columns(edit slots: List<Slot>, edit columns: List<Column>) {
  claim has_crossed(slots, columns, old slots, old columns, columns.size)

  for at in 0..columns.size {
    invariant has_crossed(slots, columns, old slots, old columns, at)

    edit slot = slots[slot_of_column(at)]
    if slot.change is some(change) { columns[at] = change[at] }
    slot.rank = slot.rank.past(columns[at])
  }
}

// The ranks at the first `done` columns have gone through them, and nothing else has changed.
spec fn has_crossed(
  slots: [Slot],
  columns: [Column],
  arriving: [Slot],
  earlier: [Column],
  done: Int,
) -> Bool {
  slots.size == arriving.size
    and columns.size == earlier.size
    and (every at, slot in slots {
      is_crossing = at % slots_per_gap == 0 and 1 <= at / slots_per_gap <= done
      if is_crossing {
        slot.is_past(arriving[at], columns[at / slots_per_gap - 1])
      } else {
        identical(slot, arriving[at])
      }
    })
    and every at, column in columns {
      is_set = at < done and arriving[slot_of_column(at)].change is not none
      identical(
        column,
        if is_set { arriving[slot_of_column(at)].settings[at] } else { earlier[at] },
      )
    }
}

spec fn Slot.is_past(self, before: Slot, column: Column) -> Bool {
  identical(@settings, before.settings)
    and identical(@change, before.change)
    and @rank.beads.size == before.rank.beads.size
    and every at, bead in before.rank.beads {
      @rank.beads[at] == Bead { ..bead, line: column.pass(bead.line) }
    }
}

// The line that a bead in this slot was on one tick ago.
pub fn Board.line_before(self, slot: Size, bead: Bead) -> Line {
  post = slot / slots_per_gap
  is_in_switch = slot % slots_per_gap == 0 and 1 <= post <= @columns.size
  if is_in_switch { @columns[post - 1].pass(bead.line) } else { bead.line }
}

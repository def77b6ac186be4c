// Which request an undo would take back.
import ./plan { Depth, Plan }

// `start` is the plan from before the latest request that changed anything. `traffic` is none
// unless the very latest request was a change of traffic.
pub type History { pub readonly start: Plan? = none, traffic: Beginning? = none }

// How things stood before a request, or before the first of some changes of traffic. Those may end
// where they began, and `earlier_start` then comes back.
data Beginning { plan: Plan, earlier_start: Plan? }

pub fn History.new() -> History { History {} }

pub spec fn History.has_depth(self, depth: Depth) -> Bool {
  (if @start is some(plan) { plan.depth == depth })
    and if @traffic is some(beginning) {
      beginning.plan.depth == depth
        and if beginning.earlier_start is some(plan) { plan.depth == depth }
    }
}

// It's the earlier history, and then a request that went from `before` to `after`.
pub spec fn History.has_added(
  self,
  earlier: History,
  before: Plan,
  after: Plan,
  is_traffic: Bool,
) -> Bool {
  // A change of traffic counts from the first of those that came just before it.
  first = match earlier.traffic {
    some(beginning) if is_traffic => beginning
    else => Beginning { plan: before, earlier_start: earlier.start }
  }

  identical(@traffic, if is_traffic { some(first) } else { none })
    and if after.is_same_but_for_jams(first.plan) {
      identical(@start, first.earlier_start)
    } else {
      identical(@start, some(first.plan))
    }
}

// It's the earlier history, and then a refusal, which at most ends some changes of traffic.
pub spec fn History.has_refused(self, earlier: History, is_traffic: Bool) -> Bool {
  identical(self, if is_traffic { earlier } else { History { ..earlier, traffic: none } })
}

// There's nothing to take back, and no change of traffic can bring anything from before now.
pub spec fn History.is_empty(self) -> Bool { @start is none and @traffic is none }

// Notes a request that has been carried out.
pub fn History.add(edit self, before: Plan, after: Plan, is_traffic: Bool) {
  proved require @has_depth(after.depth) and before.depth == after.depth
  claim @has_added(old self, before, after, is_traffic) and @has_depth(after.depth)

  // Keeping a request can't spoil it.
  claim terminates
  claim never panics

  if not is_traffic { @end_traffic() }
  beginning = @traffic.take() else Beginning { plan: before, earlier_start: @start }
  @start = if after.differs_from(beginning.plan) { beginning.plan } else { beginning.earlier_start }
  if is_traffic { @traffic = beginning }
}

// The next change of traffic will count by itself.
pub fn History.end_traffic(edit self) { @traffic = none }

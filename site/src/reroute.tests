import random
import ./change { Change }
import ./plan { Depth, Plan, line_count }
import ./requests { jam_drawn_switches, with_drawn_calls }

// Makes a call, and returns the inputs whose streams had to make way.
fn disturbed_by_call(edit plan: Plan, input: Line, output: Line) -> List<Line> {
  before = copy plan
  chains = plan.rearrange(plan.pairing.with_connection(input, output))
  Change.between(before, plan, chains).disturbed
}

test "a call takes the empty half of the board, and not another stream's place" {
  var plan = Plan.new(3)
  for (input, output) in [(2, 2), (7, 4), (0, 6)] {
    expect disturbed_by_call(edit plan, Line(input), Line(output)).is_empty()
  }

  expect plan.route_of(2) == [2, 2, 2, 2, 2, 2]
}

// A route is fixed by the half that it takes at each level, which are the bits of `halves`.
fn route_by(halves: Int, input: Int, output: Int, depth: Int) -> List<Int> {
  List.filled_by(2 * depth, post => {
    (end, span) = if post < depth {
      (input, 1 << post)
    } else {
      (output, 1 << (2 * depth - 1 - post))
    }

    end / span * span + halves % span
  })
}

// Every route to this output that the jams allow, and that uses no wire of a stream that's staying.
fn clear_routes(plan: Plan, wanted: Pairing, input: Line) -> List<List<Int>> {
  output = wanted.output_of[input] else panic("it's a newcomer")
  taken = wanted.busy_inputs()
    .filter(other => wanted.output_of[other] == plan.pairing.output_of[other])
    .map(other => plan.route_of(other).map(line => Int(line)))
  List
    .filled_by(line_count(plan.depth) / 2, halves => route_by(halves, input, output, plan.depth))
    .filter(
      route => taken.all(other => are_apart(route, other)) and every at, column in plan.columns {
        not column.is_jammed(Line(route[at])) or column.pass(Line(route[at])) == route[at + 1]
      }
    )
}

fn are_apart(a: [Int], b: [Int]) -> Bool {
  every post, line in a { line != b[post] }
}

// A slow model, which lists the routes and compares their wires.
fn has_room(plan: Plan, wanted: Pairing) -> Bool {
  choices = wanted.busy_inputs()
    .filter(input => wanted.output_of[input] != plan.pairing.output_of[input])
    .map(input => clear_routes(plan, wanted, input))
  match choices {
    [] => true
    [only] => not only.is_empty()
    [first, second] => first.any(a => second.any(b => are_apart(a, b)))
    else => panic("a call redirects two streams at most")
  }
}

test "a call or a trade moves nobody else exactly when there's room, with or without jams" {
  set_time_limit(120s)
  (depth, jams) = (Depth(each(2..=8)), each(0, 6))
  var rng = random.new(depth * 10 + jams), with_room = 0, without = 0
  for _ in 0..6 {
    var plan = Plan.new(depth)
    calls = rng.between(1, line_count(depth))
    _ = plan.rearrange(with_drawn_calls(Pairing(), depth, calls, edit rng))
    jam_drawn_switches(edit plan, jams, edit rng)
    for _ in 0..12 {
      (input, output) = (Line(rng.below(line_count(depth))), Line(rng.below(line_count(depth))))
      wanted = plan.pairing.with_connection(input, output) catch _ { continue }
      is_room = has_room(plan, wanted)
      moved_nobody = disturbed_by_call(edit plan, input, output).is_empty() catch _ { false }
      expect moved_nobody == is_room
      if is_room { with_room += 1 } else { without += 1 }
    }
  }

  expect with_room > 0 and without > 0
}

test "several calls at once find their clear paths too" {
  var plan = Plan.new(4), wanted = Pairing().with_connection(2, 2).with_connection(7, 4)
  _ = plan.rearrange(wanted)
  before = copy plan
  for (input, output) in [(0, 6), (9, 12), (13, 9)] { wanted.connect(Line(input), Line(output)) }

  chains = plan.rearrange(wanted)
  expect Change.between(before, plan, chains).disturbed.is_empty()
}

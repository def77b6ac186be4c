import random
import shading { vec2 }
import ./chain { Cause }
import ./layout { Layout }
import ./requests { drawn_plan, drawn_request, explain_call, middle_jam }
import ./router

fn flips_told(explanation: Explanation) -> List<Text> {
  List.filled_by(explanation.flips.size, at => step_words(explanation, at + 1))
}

test "a conflict is told by its halves, and the middle column by what it joins" {
  expect flips_told(explain_call(0, 3)) == [
    "Flip 1 of 3: column 1, switch 1 is now crossed. Input 1 went into the upper half, but output 4 was fed from the lower. Input 2 moves too.",
    "Flip 2 of 3: column 5, switch 4 is now crossed. Input 2 went into the upper half, but output 8 was fed from the lower. Input 6 moves too.",
    "Flip 3 of 3: column 3, switch 4 is now straight. That joins input 1 to output 4. Input 6 moves too.",
  ]
}

test "a clear path's flips name the streams that they're for" {
  expect flips_told(explain_call(1, 4)) == [
    "Flip 1 of 3: column 1, switch 4 is now crossed. It's on a clear path for input 7.",
    "Flip 2 of 3: column 5, switch 3 is now crossed. It's on a clear path for input 2.",
    "Flip 3 of 3: column 4, switch 4 is now crossed. It's on a clear path for input 2. Input 7 moves too.",
  ]
}

test "a second try names the stream that a jam blocked" {
  expect flips_told(explain_call(1, 5, jam: middle_jam)) == [
    "Flip 1 of 3: column 2, switch 3 is now straight. Input 2 went into the lower half, but output 6 was fed from the upper.",
    "Flip 2 of 3: column 2, switch 3 is now crossed. A jam blocked input 2, so it tries the other half.",
    "Flip 3 of 3: column 4, switch 4 is now crossed. Input 2 went into the lower half, but output 6 was fed from the upper.",
  ]
}

// The rest reads each sentence as a person would, and checks it by the rows of the picture.

fn numbers_in(sentence: Str) -> List<Int> {
  sentence.words().list().filter_map(word => word.replace(",", "").replace(":", "").to_int())
}

fn layout_of(step: Step) -> Layout { Layout.new(step.depth, vec2(1000, 800)) }

// The row in which a stream's wire comes to a column from the left, or leaves it on the right.
fn row_at(step: Step, input: Line, column: Size, is_leaving: Bool) -> Int {
  line = step.route_of(input)[if is_leaving { column + 1 } else { column }]
  layout_of(step).row_of(u32(column + 1), line)
}

// Just inside a column and its mirror, the rows fall into halves that are upper and lower by turns.
fn halves_seen(step: Step, input: Line, column: Size) -> (Text, Text) {
  level = min(column, step.columns.size - 1 - column)
  (names, height) = (["upper", "lower"], line_count(step.depth) >> (level + 1))
  taken = row_at(step, input, level + 1, false) / height
  feeding = row_at(step, input, step.columns.size - 2 - level, true) / height
  (names[taken % 2], names[feeding % 2])
}

// With the outer layers as they stood, the router couldn't get this stream past the jams inside.
fn is_blocked(step: Step, input: Line, level: Size) -> Bool {
  last = step.columns.size - 1
  var inner = step.pairing
  for at in 0..=level {
    inner = inner.between(step.columns[at], step.columns[last - at])
  }

  _ = router.route(step.columns[level + 1..last - level], inner) catch blocked {
    return blocked.line == step.route_of(input)[level + 1]
  }

  false
}

// Checks "Flip 1 of 3: column 1, switch 1 is now crossed", and returns the column and the row.
fn expect_switch(sentence: Str, was: Step, now: Step) -> (Size, Int) {
  [_, _, column, row] = numbers_in(sentence).map(n => n - 1) else panic("it says {sentence}")
  for at, switches in now.columns {
    for line in first_lines(line_count(now.depth)) {
      is_named = at == column and layout_of(now).row_of(u32(at + 1), line) / 2 == row
      expect (switches.is_crossed(line) != was.columns[at].is_crossed(line)) == is_named
      expect switches.is_jammed(line) == was.columns[at].is_jammed(line)
      if is_named {
        expect not switches.is_jammed(line)
        expect sentence.ends_with(if switches.is_crossed(line) { "crossed" } else { "straight" })
      }
    }
  }

  (column, row)
}

// `earlier` is the plan from before the request. It returns the reason that the words gave.
fn expect_true(explanation: Explanation, count: Size, earlier: Plan) -> Cause {
  (was, now) = (explanation.step(count - 1), explanation.step(count))
  words = step_words(explanation, count)
  sentences = words[..words.size - 1].split_text(". ").list()
  (opening, reason, rest) = (sentences[0], sentences[1], sentences[2..])
  expect opening.starts_with("Flip {count} of {explanation.flips.size}: ")
  (column, row) = expect_switch(opening, was, now)

  named = sentences[1..].map(sentence => Line(numbers_in(sentence)[0] - 1))
  through = now.pairing.busy_inputs().filter(input => row_at(now, input, column, false) / 2 == row)
  expect named.sorted() == through and rest.all(sentence => sentence.ends_with(" moves too"))

  input = named[0]
  (from, to) = (Int(input) + 1, Int(now.output_of(input)) + 1)
  if reason == "That joins input {from} to output {to}" {
    expect column == now.depth - 1 and named == through
    expect was.broken().has(input) and not now.broken().has(input)
    return :middle
  }

  if reason == "It's on a clear path for input {from}" {
    final = explanation.step(explanation.flips.size)
    expect named == through and row_at(final, input, column, false) / 2 == row
    expect named.all(line => earlier.pairing.output_of[line] != now.output_of(line))
    return :clear_path
  }

  (taken, feeding) = halves_seen(was, input, column)
  (taken_now, feeding_now) = halves_seen(now, input, column)
  if reason == "A jam blocked input {from}, so it tries the other half" {
    expect is_blocked(was, input, column) and taken_now != taken
    return :second_try
  }

  expect reason
    == "Input {from} went into the {taken} half, but output {to} was fed from the {feeding}"
  expect taken != feeding and taken_now == feeding_now
  :conflict
}

// Returns the reasons that were given.
fn expect_true_requests(depth: Depth, requests: Int, seed: Int) -> List<Cause> {
  var rng = random.new(seed), plan = drawn_plan(depth, edit rng), reasons = List<Cause>()
  for _ in 0..requests {
    before = copy plan
    chains = plan.rearrange(drawn_request(plan, edit rng)) catch _ { continue }
    explanation = Explanation(before, plan, chains, "")
    for count in 1..=explanation.flips.size {
      reasons.push(expect_true(explanation, count, before))
    }
  }

  reasons
}

test "every step's words are true of the picture" (seed: u32) {
  set_time_limit(120s)
  _ = expect_true_requests(Depth(seed % 4 + 2), 5, seed)
}

test "that holds for all four reasons, on a board of any size" {
  set_time_limit(120s)
  depth = Depth(each(3..=8))
  reasons = first_lines(40).flat_map(seed => expect_true_requests(depth, 8, seed))
  expect Cause.all.all(cause => reasons.has(cause))
}

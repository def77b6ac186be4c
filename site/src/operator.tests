import ./column { first_lines }
import ./exchange { Exchange }
import ./plan { Depth, fits }

test "the operator's requests are all carried, and keep the traffic as it is" {
  depth = Depth(each(3, 6, 8))
  streams = each(1, 6, line_count(depth))
  var rng = random.new(1), plan = Plan.new(depth), operator = Operator()
  _ = plan.rearrange(patterns.striped(depth, streams))

  var changes = 0
  for _ in 0..round.size * weaves.size {
    request = operator.advance(seconds_between_moves, plan, edit rng) else panic("one is due")
    expect fits(request.wanted, depth) and request.wanted.stream_count() == streams
    if request.wanted != plan.pairing { changes += 1 }
    _ = plan.rearrange(request.wanted)
  }

  expect changes > 45
}

test "in 80 calls, the operator hangs up only the inputs that it names" (seed: u32) {
  var rng = random.new(seed), operator = Operator()
  var plan = copy Exchange.new(4).board.plan, pairing = copy plan.pairing
  pairing.hang_up(0)
  pairing.connect(15, pairing.free_outputs(16)[0])
  _ = plan.rearrange(pairing)

  var hang_ups = 0
  for _ in 0..80 {
    request = operator.advance(seconds_between_moves, plan, edit rng) else panic("one is due")
    (were_busy, busy) = (plan.pairing.busy_inputs(), request.wanted.busy_inputs())
    if request.headline.contains("hangs up") {
      expect were_busy.filter(input => not busy.has(input)) is [leaving]
        and request.headline.starts_with("Input {leaving + 1} hangs up. ")
      hang_ups += 1
    } else {
      expect busy == were_busy
    }

    _ = plan.rearrange(request.wanted)
  }

  expect hang_ups == 20
}

test "the operator leaves an empty board alone" {
  var rng = random.new(1), operator = Operator()
  expect operator.advance(60.0, Plan.new(3), edit rng) is none
}

// The operator picks a band's outputs at random, so this asks until a member gets the one wanted.
fn band_request(member: Line, output: Line, plan: Plan) -> Request {
  var rng = random.new(1)
  loop {
    request = move_band(member, plan, edit rng)
    if request.wanted.output_of[member] == output { return request }
  }
}

test "a band with one busy input is reported as a single call" {
  plan = copy Exchange.new(3).board.plan
  request = band_request(2, 6, plan)
  expect request.wanted.output_of[..8] == [0, 7, 6, none, 2, 3, 4, none]
  expect request.headline == "Input 3 → output 7, trading with input 1"
  expect band_request(2, 0, plan).headline == "Input 3 → output 1"
}

test "a band is reported by how many of its inputs are busy, unless they all are" {
  plan = copy Exchange.new(8).board.plan
  expect band_request(16, 96, plan).headline == "Inputs 17–24 → outputs 97–104"

  request = band_request(24, 96, plan)
  expect request.wanted.output_of[24..32] == [96, 97, 98, none, none, none, none, none]
  expect request.headline == "3 of inputs 25–32 → outputs 97–104"
}

// The lines that "3" or "25–32" names.
fn lines_named(word: Str) -> List<Line> {
  numbers = word.split_text("–").list().map(part => part.to_int() else panic("{word} isn't a line"))
  first_lines(numbers[numbers.size - 1])[numbers[0] - 1..]
}

// How many of these inputs have these outputs, in order.
fn sent_count(inputs: Str, outputs: Str, pairing: Pairing) -> Int {
  (from, to) = (lines_named(inputs), lines_named(outputs))
  expect from.size == to.size
  from.count(input => pairing.output_of[input] == to[input - from[0]])
}

// Reads a sentence as a person would, and looks on the board for what it tells of.
fn is_true(sentence: Str, before: Plan, after: Pairing) -> Bool {
  plain = sentence.replace(",", "")
  match plain.split(' ').list() {
    ["Input", input, "hangs", "up"] => after.output_of[lines_named(input)[0]] is none
    ["Input", input, "→", "output", output] => {
      holder = before.pairing.input_of[lines_named(output)[0]]
      sent_count(input, output, after) == 1 and (holder is none or holder == lines_named(input)[0])
    }
    ["Input", input, "→", "output", output, "trading", "with", "input", other] => sent_count(
      input, output, after,
    ) == 1
      and sent_count(other, output, before.pairing) == 1
      and after.output_of[lines_named(other)[0]] == before.pairing.output_of[lines_named(input)[0]]
    ["Inputs", inputs, "→", "outputs", outputs] =>
      sent_count(inputs, outputs, after) == lines_named(inputs).size
    [count, "of", "inputs", inputs, "→", "outputs", outputs] => {
      sent = sent_count(inputs, outputs, after)
      count == "{sent}" and 1 < sent < lines_named(inputs).size
    }

    // Any other talk of inputs has to be of the busy ones, unless they all are.
    else => not plain.lower_ascii().replace("busy input", "").contains("input")
      or after.stream_count() == line_count(before.depth)
  }
}

test "all that the operator says is true of the board, whichever inputs are idle" (seed: u32) {
  var rng = random.new(seed)
  depth = Depth(rng.between(3, 8))
  lines = first_lines(line_count(depth))
  var plan = Plan.new(depth)
  var pairing = patterns.with_streams(Pairing(), depth, lines.size, edit rng)
  for input in rng.sample(lines, rng.below(lines.size)) { pairing.hang_up(input) }
  _ = plan.rearrange(pairing)

  var operator = Operator()
  for _ in 0..round.size * weaves.size {
    request = operator.advance(seconds_between_moves, plan, edit rng) else panic("one is due")
    sentences = request.headline.split_text(". ").list()
    expect sentences.filter(sentence => not is_true(sentence, plan, request.wanted)) == []
  }
}

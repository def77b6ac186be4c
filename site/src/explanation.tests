import random
import ./flip { flips_in }
import ./requests { drawn_plan, drawn_request, explain_call, middle_jam }

fn each_step<T: Owned>(explanation: Explanation, reading: fn(Step) -> T) -> List<T> {
  List.filled_by(explanation.flips.size + 1, number => reading(explanation.step(number)))
}

test "a chain of conflicts breaks a bystander on the way, and mends it" {
  expect each_step(explain_call(0, 3), step => step.broken()) == [[0, 5], [0, 1, 5], [0, 5], []]
}

test "a clear path is told from the outer columns inward" {
  explanation = explain_call(1, 4)
  expect explanation.flips.map(flip => (flip.column, flip.row(3))) == [(0, 3), (4, 2), (3, 3)]
  expect each_step(explanation, step => step.broken().size) == [2, 2, 2, 0]
}

test "a switch that's flipped and flipped back takes two steps" {
  explanation = explain_call(1, 5, jam: middle_jam)
  expect explanation.step(1).columns != explanation.before
  expect explanation.step(2).columns == explanation.before
  expect each_step(explanation, step => step.broken().size) == [1, 1, 1, 0]
}

test "a step's chain goes back to the conflict or the second try that began it" {
  expect each_step(explain_call(0, 3), step => step.chain.map(flip => flip.column))
    == [[], [0], [0, 4], [2]]
  expect each_step(explain_call(1, 5, jam: middle_jam), step => step.chain.map(flip => flip.cause))
    == [[], [:conflict], [:second_try], [:second_try, :conflict]]
}

// This goes by the two parts as they're drawn, which `Step.broken` doesn't.
fn parts_meet(step: Step, input: Line) -> Bool {
  route = step.route_of(input)
  step.columns[step.depth - 1].pass(route[step.depth - 1]) == route[step.depth]
}

test "the steps lead from the old switches to the new, in the router's order" (seed: u32) {
  var rng = random.new(seed), plan = drawn_plan(Depth(rng.between(1, 5)), edit rng)
  for _ in 0..6 {
    before = copy plan
    chains = plan.rearrange(drawn_request(plan, edit rng)) catch _ { continue }
    explanation = Explanation(before, plan, chains, "")
    (first, last) = (explanation.step(0), explanation.step(explanation.flips.size))
    expect first.columns == before.columns and last.columns == plan.columns
    expect plan.pairing.busy_inputs().all(input => last.route_of(input) == plan.route_of(input))

    if chains.any(chain => chain.cause == :clear_path) {
      places = explanation.flips.map(
        flip => (plan.columns[flip.column].level, flip.column, flip.row(plan.depth))
      )

      expect places == places.sorted()
    } else {
      expect explanation.flips == flips_in(chains, plan.depth)
    }

    for step in each_step(explanation, step => step) {
      expect step.broken() == plan.pairing.busy_inputs().filter(line => not parts_meet(step, line))
    }
  }
}

test "an input leads to the next flip that names it, and round to the first again" {
  explanation = explain_call(0, 3)
  expect [0, 1, 2, 3].map(number => explanation.next_naming(5, number)) == [2, 2, 3, 2]
  expect explanation.next_naming(2, 0) is none and explanation.next_naming(3, 0) is none

  // Only this flip names input 3.
  expect explain_call(2, 1).next_naming(2, 1) == 1
}

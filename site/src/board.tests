import ./column { Line }

type Port = Line where it < 8
type ColumnIndex = Size where it < 5
type Step = connect(Port, Port) | hang_up(Port) | jam(ColumnIndex, Port, Bool) | tick

fn connect(edit board: Board, input: Line, output: Line) {
  var wanted = copy board.plan.pairing
  wanted.connect(input, output) catch _ {
    expect wanted.output_of[input] is none and wanted.input_of[output] is not none
  }

  _ = board.request(wanted) catch _ {
    expect board.plan.columns.any(column => any line in 0..8 { column.is_jammed(Line(line)) })
  }
}

// The model is a plain queue of who was connected to whom at each launch.
test "beads arrive where they were sent, however the requests, jams and ticks are mixed" (
  steps: List<Step>,
) {
  var board = Board.new(3)
  var launched = List.filled(board.slots.size, Pairing())
  for step in steps + List.filled(board.slots.size + 1, Step.tick) {
    match step {
      :connect(input, output) => connect(edit board, input, output)
      :hang_up(input) => {
        var wanted = copy board.plan.pairing
        wanted.hang_up(input)
        _ = board.request(wanted)
      }
      :jam(column, line, is_jammed) => board.set_jammed(column, line, is_jammed)
      :tick => {
        launched.push(board.plan.pairing)
        var arrivals = Pairing()
        for bead in board.tick() { arrivals.connect(bead.input, bead.line) }
        expect arrivals == launched.remove(0)
      }
    }
  }
}

test "a change throws each column only when it gets there" {
  var board = Board.new(2)
  before = copy board.columns
  connect(edit board, 0, 3)
  expect board.plan.columns.count(column => column != Column.new(column.level)) == 2

  for front in 0..board.slots.size {
    _ = board.tick()
    for at, column in board.columns {
      expect column == if slot_of_column(at) <= front { board.plan.columns[at] } else { before[at] }
    }
  }
}

fn run_for(edit board: Board, ticks: Int) {
  for _ in 0..ticks { _ = board.tick() }
}

// On a board of two lines there's one switch, which a change reaches at its fifth tick.
test "a switch makes the move that was due before its jam, and then stays still" {
  var board = Board.new(1)
  connect(edit board, 0, 1)
  run_for(edit board, 1)
  board.set_jammed(0, 0, true)
  run_for(edit board, 4)
  expect board.columns[0].is_crossed(0) and not board.columns[0].is_jammed(0)

  run_for(edit board, 1)
  expect board.request(Pairing().with_connection(0, 0)) fails
  for _ in 0..board.slots.size {
    expect board.columns[0].is_crossed(0) and board.columns[0].is_jammed(0)
    run_for(edit board, 1)
  }
}

// A person can do all three during a pause, and they then travel as one change.
test "a switch that's freed, moved and jammed again makes that move" {
  var board = Board.new(1)
  board.set_jammed(0, 0, true)
  run_for(edit board, 5)
  board.set_jammed(0, 0, false)
  _ = board.request(Pairing().with_connection(0, 1))
  board.set_jammed(0, 0, true)
  run_for(edit board, 4)
  expect not board.columns[0].is_crossed(0)

  run_for(edit board, 1)
  expect board.columns[0].is_crossed(0) and board.columns[0].is_jammed(0)
}

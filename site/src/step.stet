// One step of an explanation: the streams that were asked for, on switches that may not yet carry
// them.
import ./column { Column, Line, exit }
import ./flip { Flip }
import ./pairing { Pairing }
import ./plan { Depth, end_of_wire }
import ./router { carries }

// `chain` ends with the step's own flip, which has been made. It's empty at step 0.
pub data Step {
  number: Size,
  depth: Depth,
  columns: List<Column>,
  pairing: Pairing,
  chain: List<Flip>,
}

pub fn Step.flip(self) -> Flip? { @chain.last() }

pub fn Step.output_of(self, input: Line) -> Line {
  @pairing.output_of[input] else panic("only a busy input is drawn")
}

// The inputs of the streams whose two parts don't meet.
pub fn Step.broken(self) -> List<Line> {
  claim every input: Line {
    result.has(input)
      == (@pairing.output_of[input] is some(output) and exit(@columns, input) != output)
  }

  claim result.is_empty() == carries(@columns, @pairing)

  @pairing.busy_inputs().filter(input => @pairing.output_of[input] != end_of_wire(@columns, input))
}

// The line that a stream is drawn on in each gap. Left of the middle column it's followed from its
// input, and right of it from its output.
pub fn Step.route_of(self, input: Line) -> List<Line> {
  var left: List<Line> = [input], right: List<Line> = [@output_of(input)]
  for level in 0..@depth - 1 {
    left.push(@columns[level].pass(left[level]))
    right.push(@columns[@columns.size - 1 - level].pass(right[level]))
  }

  left + right.reversed()
}

// The inputs of the streams that are drawn through the step's switch. The first is the one that
// it was flipped for.
pub fn Step.streams(self) -> List<Line> {
  flip = @flip() else return []
  lines = [flip.line, @columns[flip.column].twin(flip.line)]
  inputs = lines.filter_map(line => @stream_at(flip.column, line))
  if flip.cause is :middle | :clear_path { inputs.sorted() } else { inputs }
}

// The streams that the picture picks out. Step 0 has no switch, so it has the broken ones.
pub fn Step.featured(self) -> List<Line> {
  if @flip() is none { @broken() } else { @streams() }
}

// They're numbered too, unless they're the broken streams of more than a call or a trade.
pub fn Step.numbered(self) -> List<Line> {
  featured = @featured()
  if featured.size <= 2 { featured } else { [] }
}

// The input of the stream that comes to a column on this line, from the nearer edge.
fn Step.stream_at(self, column: Size, line: Line) -> Line? {
  if column >= @depth {
    return @pairing.input_of[end_of_wire(@columns[column + 1..], line)]
  }

  input = end_of_wire(@columns[..column].reversed(), line)
  if @pairing.output_of[input] is none { none } else { input }
}

// The two smaller boards between a column and its mirror.
pub type Half = upper | lower

// The half that a stream goes into at this level, and the one that its output is fed from.
pub fn Step.halves(self, input: Line, level: Size) -> (Half, Half) {
  route = @route_of(input)
  (left, right) = (@columns[level], @columns[@columns.size - 1 - level])
  (half_at(left, route[level]), half_at(right, route[@columns.size - level]))
}

fn half_at(column: Column, line: Line) -> Half {
  if column.half_for(line) { :lower } else { :upper }
}

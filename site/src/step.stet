// One step of an explanation: the streams that were asked for, on switches that may not yet carry
// them.
import ./column { Column, Line }
import ./flip { Flip }
import ./pairing { Pairing }
import ./plan { Depth, end_of_wire }

// `chain` ends with the step's own flip, which has been made. It's empty at step 0.
pub data Step { depth: Depth, columns: List<Column>, pairing: Pairing, chain: List<Flip> }

pub fn Step.flip(self) -> Flip? { @chain.last() }

// The inputs of the streams whose two parts don't meet.
pub fn Step.broken(self) -> List<Line> {
  @pairing.busy_inputs().filter(input => @pairing.output_of[input] != end_of_wire(@columns, input))
}

// The line that a stream is drawn on in each gap. Left of the middle column it's followed from its
// input, and right of it from its output.
pub fn Step.route_of(self, input: Line) -> List<Line> {
  output = @pairing.output_of[input] else panic("only a busy input is drawn")
  var left: List<Line> = [input], right: List<Line> = [output]
  for level in 0..@depth - 1 {
    left.push(@columns[level].pass(left[level]))
    right.push(@columns[@columns.size - 1 - level].pass(right[level]))
  }

  left + right.reversed()
}

// A rank is the beads that were launched at the same moment, one for each stream. They cross the
// board abreast.
import ./column { Column, Line, max_lines }
import ./pairing { Pairing }

// `sent_to` is only a label. Nothing steers by it, and `line` is changed by the switches alone.
pub data Bead { input: Line, sent_to: Line, line: Line }

pub type Rank { pub readonly beads: List<Bead> = [] }
  // No two streams share a wire.
  claim every j in 0..@beads.size {
    every i in 0..j { @beads[i].line != @beads[j].line }
  }

pub fn Rank.empty() -> Rank { Rank {} }

pub fn Rank.bead_from(self, input: Line) -> Bead? {
  @beads.first_where(bead => bead.input == input)
}

// Each stream has a bead on its own input, and there are no others.
pub spec fn Rank.starts(self, pairing: Pairing) -> Bool {
  @serves(pairing) and every bead in @beads { bead.line == bead.input }
}

// Each stream has one bead, which is labeled with its output, and there are no others.
pub spec fn Rank.serves(self, pairing: Pairing) -> Bool {
  @beads.size == pairing.stream_count()
    and (every bead in @beads { pairing.output_of[bead.input] == bead.sent_to })
    and every input: Line {
      pairing.output_of[input] is none or any bead in @beads { bead.input == input }
    }
}

pub fn Rank.launch(pairing: Pairing) -> Rank {
  claim result.starts(pairing)

  var beads = List<Bead>()
  for index in 0..max_lines {
    invariant beads.size == pairing.output_of[..index].count(output => output is not none)

    input = Line(index)
    if pairing.output_of[input] is some(sent_to) {
      beads.push(Bead { input, sent_to, line: input })
    }
  }

  Rank { beads }
}

// The same beads, on the far side of a column.
pub fn Rank.past(self, column: Column) -> Rank {
  claim result.beads.size == @beads.size
  claim every at, bead in @beads {
    result.beads[at] == Bead { ..bead, line: column.pass(bead.line) }
  }

  Rank { beads: @beads.map(bead => Bead { ..bead, line: column.pass(bead.line) }) }
}

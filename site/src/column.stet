// A column of two-way switches.
//
// Lines keep their numbers all the way across the board. A switch at level 3 joins the two lines
// whose numbers differ only in bit 3, and crossing it trades them. layout.stet bends the lines so
// that those two are drawn side by side.

pub const max_lines = 256

pub type Line = u8
pub type Level = Int where 0 <= it <= 7

pub fn first_lines(count: Size) -> List<Line> { List.filled_by(count, line => Line(line)) }

// Each switch is filed under the lower of its two lines.
pub type Column {
  pub readonly level: Level,
  crossed: [Bool; max_lines] = [false; max_lines],
  jammed: [Bool; max_lines] = [false; max_lines],
}

// All of its switches are straight, and free to move.
pub fn Column.new(level: Level) -> Column { Column { level } }

pub fn Column.bit(self) -> u8 { u8(1) << @level }

// The other line of this line's switch.
pub fn Column.twin(self, line: Line) -> Line { line ^ @bit() }

pub fn Column.is_same_switch(self, a: Line, b: Line) -> Bool { a == b or a == @twin(b) }

// The lower line of this line's switch.
pub fn Column.switch_of(self, line: Line) -> Line { line & ~@bit() }

// The lower line of each switch, on a board that has this many lines.
pub fn Column.switches(self, lines: Size) -> List<Line> {
  first_lines(lines).filter(line => @switch_of(line) == line)
}

pub fn Column.is_crossed(self, line: Line) -> Bool { @crossed[@switch_of(line)] }

pub fn Column.is_jammed(self, line: Line) -> Bool { @jammed[@switch_of(line)] }

// The line that a bead leaves by, if it comes in on this one.
pub fn Column.pass(self, line: Line) -> Line {
  claim @is_crossed(result) == @is_crossed(line)

  if @is_crossed(line) { @twin(line) } else { line }
}

// Which of the two smaller networks beyond this column a line is sent to.
pub fn Column.half_for(self, line: Line) -> Bool { @pass(line) & @bit() != 0 }

pub spec fn Column.is_undamaged(self) -> Bool {
  every line: Line { not @is_jammed(line) }
}

// This differs from the earlier column only in switches that aren't jammed.
pub spec fn Column.follows(self, earlier: Column) -> Bool {
  @level == earlier.level and every line: Line {
    @is_jammed(line) == earlier.is_jammed(line)
      and (not @is_jammed(line) or @is_crossed(line) == earlier.is_crossed(line))
  }
}

// Throws this line's switch the other way.
pub fn Column.flip(edit self, line: Line) {
  proved require not @is_jammed(line)
  claim @follows(old self)
  claim every other: Line {
    is_same_switch = other == line or other == @twin(line)
    @pass(other) == (old self).pass(if is_same_switch { @twin(other) } else { other })
  }

  claim every other: Line {
    @half_for(other) == ((old self).half_for(other) != (other == line or other == @twin(line)))
  }

  claim every other: Line {
    @is_crossed(other) == ((old self).is_crossed(other) != (other == line or other == @twin(line)))
  }

  @crossed[@switch_of(line)] = not @is_crossed(line)
}

// Jams this line's switch where it stands, or frees it.
pub fn Column.set_jammed(edit self, line: Line, is_jammed: Bool) {
  claim @level == old @level and @crossed == old @crossed
  claim every other: Line {
    is_same_switch = other == line or other == @twin(line)
    @is_jammed(other) == if is_same_switch { is_jammed } else { (old self).is_jammed(other) }
  }

  @jammed[@switch_of(line)] = is_jammed
}

// The line that a bead ends up on, after it has crossed all of these columns.
pub spec fn exit(columns: [Column], line: Line) -> Line {
  if columns.is_empty() { line } else { exit(columns[1..], columns[0].pass(line)) }
}

// However the switches are set, no two routes are ever on the same wire.
pub proof fn routes_stay_apart(columns: [Column], a: Line, b: Line) {
  require a != b
  claim exit(columns, a) != exit(columns, b)

  if columns.size > 0 {
    routes_stay_apart(columns[1..], columns[0].pass(a), columns[0].pass(b))
  }
}

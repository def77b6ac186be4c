test "a switch passes its two lines straight, or crossed" {
  var column = Column.new(2)
  expect column.pass(9) == 9 and column.pass(13) == 13

  column.flip(13)
  expect column.pass(9) == 13 and column.pass(13) == 9
  expect column.pass(8) == 8

  column.flip(9)
  expect column.pass(9) == 9 and column.pass(13) == 13
}

test "a jam holds both lines of one switch" {
  var column = Column.new(0)
  column.set_jammed(5, true)
  expect column.is_jammed(4) and column.is_jammed(5) and not column.is_jammed(6)
}

import shading { vec2 }
import ./board { Board }
import ./layout { Layout }
import ./plan { Depth, SwitchId }
import ./target { Target }

type Width = Int where 240 <= it <= 2560
type Height = Int where 90 <= it <= 1400
type Zoom = Int where 1 <= it <= 10

// A jack is drawn last, so it's on top wherever its shader covers most of a pixel. It's none on a
// jack's very edge, and where there's neither a jack nor a switch.
fn drawn_at(point: Vec2, jack: Jack, board: Board, stage: Stage) -> Target? {
  (layout, line) = (stage.layout, Line(jack.line))
  cover = jack.color_at(point - layout.point(jack.post, line), stage).a
  if cover > 0.51 {
    return if jack.post == 0 { :input(line) } else { :output(line) }
  }

  column = if jack.post == 0 { 0 } else { board.columns.size - 1 }
  outside = stage.outside_switch(point - layout.switch_center(u32(column + 1), line))
  if cover > 0.49 or outside > 0 { return none }
  :switch(SwitchId { column, line: board.columns[column].switch_of(line) })
}

test "the pointer takes the jack or the switch that's drawn on top, on any board and screen" (
  width: Width,
  height: Height,
  zoom: Zoom,
  any_line: u8,
) {
  depth = Depth(each(3..=8))
  (board, layout) = (Board.new(depth), Layout.new(depth, vec2(F32(width), F32(height))))
  stage = Stage { layout, phase: 0, pixel: 1 / F32(zoom), zoom: F32(zoom) }
  line = u32(any_line) % layout.line_count()

  // The points cover the jack's row, as far in as the other side of the first switch.
  reach =
    vec2(layout.post_x(1) - layout.post_x(0) + layout.switch_reach().x, layout.row_height() / 2)
  for post in [0, layout.last_post()] {
    jack = Jack { post, line, is_busy: true, color: steel }
    for across in -40..=40 {
      for down in -9..=9 {
        point = layout.point(post, line) + reach * vec2(F32(across) / 40, F32(down) / 10)
        drawn = drawn_at(point, jack, board, stage) else continue
        expect target.at(point, board, stage, 6 * stage.pixel) == drawn
      }
    }
  }
}

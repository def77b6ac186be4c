// Helpers for the tests that open the page and look at it. A parameter that's named `input`,
// `output`, `column` or `row` counts from 1, as the page does. A layout's `post` and `line` count
// from 0.
//
// Most of those tests begin with `set_time_limit(8m)`. Their frames are run in software, so one
// that lets time pass, draws or tries many screens can take minutes on a busy machine, and a run
// gets only 30 seconds otherwise. Stet wants that line in each test, with the time written out, so
// no helper or constant can hold it. A few clicks on a small board don't need it.
import shading { Vec2, vec2 }
import test_tabs { BoundingBox, BrowserTab, TestColor, css, open_blank_tab, wait }
import ./layout { Layout }
import ./plan { Depth }

// A touch screen makes the controls and the words larger.
pub data Screen { width: Int, height: Int, has_touch: Bool }

pub fn phone(width: Int, height: Int) -> Screen { Screen { width, height, has_touch: true } }

pub fn window(width: Int, height: Int) -> Screen { Screen { width, height, has_touch: false } }

pub const upright_phones: List<Screen> = [
  phone(320, 568), phone(360, 740), phone(375, 667), phone(390, 844),
]

pub const sideways_phones: List<Screen> = [
  phone(568, 320), phone(667, 375), phone(844, 390), phone(932, 430),
]

pub const tablet = window(1024, 768)
pub const laptop = window(1280, 720)

// These have a mouse. They're as wide as each phone, and on both sides of most of the widths at
// which style.css changes the layout.
pub const windows: List<Screen> = upright_phones.map(screen => window(screen.width, 700))
  + [400, 559, 560, 600, 899, 900, 1199, 1200, 1366, 1920].map(width => window(width, 700))
  + sideways_phones.map(screen => window(screen.width, screen.height))

// These are for an upright touch screen, and are closest together where there's least room.
pub const upright_widths: List<Int> =
  List.filled_by(14, at => 320 + at * 10) + [339, 375, 399, 559, 560, 768, 899, 900]

pub fn resize(tab: BrowserTab, screen: Screen) { tab.resize(screen.width, screen.height) }

pub fn Screen.box(self) -> BoundingBox {
  BoundingBox { x: 0.0, y: 0.0, width: F64(@width), height: F64(@height) }
}

// The browser rounds to a 64th of a pixel.
pub fn is_within(inner: BoundingBox, outer: BoundingBox) -> Bool {
  inner.x > outer.x - 0.02
    and inner.y > outer.y - 0.02
    and inner.x + inner.width < outer.x + outer.width + 0.02
    and inner.y + inner.height < outer.y + outer.height + 0.02
}

// Drawing in software is slow, so it's off except while a test is looking.
pub fn open_page(screen: Screen) -> BrowserTab {
  tab = open_blank_tab()
  tab.add_gpu()
  if screen.has_touch { tab.add_touch_screen() }
  resize(tab, screen)
  tab.set_frame_rate(10)
  tab.set_gpu_drawing(false)
  tab.visit("/")
  tab
}

// The operator is turned off.
pub fn open_board(lines: Int, screen: Screen = window(900, 640)) -> BrowserTab {
  tab = open_page(screen)
  tab.click("Operator")
  wait(200ms)
  if lines != 256 { tab.click("{lines} lines") }
  tab
}

pub fn draw_a_frame(tab: BrowserTab) {
  tab.set_gpu_drawing(true)
  wait(100ms)
  tab.set_gpu_drawing(false)
}

pub fn layout_in(tab: BrowserTab, depth: Depth) -> Layout {
  box = tab.bounding_box(css("canvas"))
  Layout.new(depth, vec2(F32(box.width), F32(box.height)))
}

pub fn color_at(tab: BrowserTab, at: Vec2) -> TestColor {
  tab.color_at(css("canvas"), F64(at.x), F64(at.y))
}

pub fn along_wire(layout: Layout, post: u32, line: u32, part: F32) -> Vec2 {
  (from, to) = layout.wire(post, line)
  from.mix(to, part)
}

pub fn is_red(color: TestColor) -> Bool {
  color.r > 100 and Int(color.r) > Int(max(color.g, color.b)) + 50
}

pub fn is_dark(color: TestColor) -> Bool { max(color.r, max(color.g, color.b)) < 70 }

pub fn notice(tab: BrowserTab) -> Text { tab.texts(css(".notice")).join("") }

// Under an explanation's words, these are the hint and the answer to a click on an input.
pub fn hint(tab: BrowserTab) -> Text { tab.texts(css(".hint span")).join("") }

pub fn answer(tab: BrowserTab) -> Text { tab.texts(css(".hint [role=status]")).join("") }

pub data Counts { streams: Int, delivered: Int, astray: Int }

// The counts at the top of the page.
pub fn counts(tab: BrowserTab) -> Counts {
  expect tab.texts(css("dt")) == ["Streams", "Delivered", "Astray"]
  shown = tab.texts(css("dd"))
  numbers = shown.filter_map(text => text.replace(",", "").to_int())
  expect numbers.size == 3 and numbers.map(number => number.with_commas()) == shown
  Counts { streams: numbers[0], delivered: numbers[1], astray: numbers[2] }
}

pub fn point_at(tab: BrowserTab, at: Vec2) { tab.point_at(css("canvas"), F64(at.x), F64(at.y)) }

pub fn touch(tab: BrowserTab, at: Vec2) { tab.finger_down(css("canvas"), F64(at.x), F64(at.y)) }

pub fn slide_to(tab: BrowserTab, at: Vec2) { tab.finger_move(css("canvas"), F64(at.x), F64(at.y)) }

pub fn label(tab: BrowserTab) -> Text { tab.texts(css(".pointer-label")).join("") }

pub fn brightness(color: TestColor) -> Int { Int(color.r) + color.g + color.b }

// A board of eight lines that has settled with each input going straight across, except that the
// fourth and the eighth are idle.
pub fn open_straight_board() -> (BrowserTab, Layout) {
  tab = open_board(8)
  tab.click("Straight")
  wait(40s)
  (tab, layout_in(tab, 3))
}

pub fn drag(tab: BrowserTab, from: Vec2, to: Vec2) {
  point_at(tab, from)
  tab.pointer_down()
  point_at(tab, to)
  tab.pointer_up()
}

pub fn tap(tab: BrowserTab, at: Vec2) { drag(tab, at, at) }

// The brightness at evenly spaced places from one point to another.
pub fn brightness_along(tab: BrowserTab, from: Vec2, to: Vec2, places: Size) -> List<Int> {
  List.filled_by(places, at => brightness(color_at(tab, from.mix(to, F32(at) / F32(places - 1)))))
}

// The middle of the switch in this column from the left, and this row from the top.
pub fn switch_at(board: Layout, column: Int, row: Int) -> Vec2 {
  vec2(board.post_x(u32(column)), board.top_left.y + F32(2 * row - 1) * board.row_height())
}

// What pointing at that switch says.
pub fn switch_label(tab: BrowserTab, board: Layout, column: Int, row: Int) -> Text {
  point_at(tab, switch_at(board, column, row))
  label(tab)
}

// It's for a board of eight lines.
pub fn jam_all_20_switches(tab: BrowserTab, board: Layout) {
  for column in 1..=5 {
    for row in 1..=4 { tap(tab, switch_at(board, column, row)) }
  }

  expect notice(tab).starts_with("20 switches are jammed")
}

// Drags an input to an output on a board of eight lines.
pub fn drag_call(tab: BrowserTab, input: u32, output: u32) {
  board = layout_in(tab, 3)
  drag(tab, board.point(0, input - 1), board.point(6, output - 1))
}

// The board is shorter under an explanation, and the page finds that out at its next frame.
pub fn explain(tab: BrowserTab) {
  tab.press("e")
  wait(100ms)
}

// Where a point of the board is on the canvas. The edges' names show how it's zoomed and panned.
pub fn on_screen(tab: BrowserTab, board: Layout, point: Vec2) -> Vec2 {
  top = tab.bounding_box(css("canvas")).y
  corners = tab.bounding_boxes(css(".edge-name"))
    .map(box => vec2(F32(box.x + box.width / 2.0), F32(box.y + box.height - top)))
  corners[0] + (point - board.top_left) * ((corners[1].x - corners[0].x) / board.size.x)
}

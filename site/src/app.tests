import test_tabs { BrowserTab, TestColor, css, open_blank_tab, open_tab, wait }
import ./plan { Depth }

with test_tabs

// Drawing in software is slow, so it's off except while a test is looking.
fn open_board() -> BrowserTab {
  tab = open_blank_tab()
  tab.add_gpu()
  tab.resize(900, 640)
  tab.set_frame_rate(10)
  tab.set_gpu_drawing(false)
  tab.visit("/")
  wait(200ms)
  tab
}

fn draw_a_frame(tab: BrowserTab) {
  tab.set_gpu_drawing(true)
  wait(100ms)
  tab.set_gpu_drawing(false)
}

fn layout_in(tab: BrowserTab, depth: Depth) -> Layout {
  box = tab.bounding_box(css("canvas"))
  Layout.new(depth, vec2(F32(box.width), F32(box.height)))
}

fn color_at(tab: BrowserTab, at: Vec2) -> TestColor {
  tab.color_at(css("canvas"), F64(at.x), F64(at.y))
}

fn along_wire(layout: Layout, post: u32, line: u32, part: F32) -> Vec2 {
  (from, to) = layout.wire(post, line)
  from.mix(to, part)
}

fn is_red(color: TestColor) -> Bool {
  color.r > 100 and Int(color.r) > Int(max(color.g, color.b)) + 50
}

fn is_dark(color: TestColor) -> Bool { max(color.r, max(color.g, color.b)) < 70 }

test "a stream's wire has its color at both ends, and an idle wire is dark" {
  set_time_limit(2m)
  tab = open_board()
  draw_a_frame(tab)
  layout = layout_in(tab, 8)
  expect is_red(color_at(tab, along_wire(layout, 0, 3, 0.5)))
  expect is_red(color_at(tab, along_wire(layout, 15, 252, 0.5)))
  expect is_dark(color_at(tab, along_wire(layout, 0, 29, 0.5)))
}

test "a busy jack is lit in its stream's color, and an idle one is hollow" {
  set_time_limit(2m)
  tab = open_board()
  draw_a_frame(tab)
  layout = layout_in(tab, 8)
  beyond_wire = vec2(3, 0)
  expect is_red(color_at(tab, layout.point(0, 3) - beyond_wire))
  expect is_red(color_at(tab, layout.point(16, 252) + beyond_wire))
  expect not is_red(color_at(tab, layout.point(0, 29) - beyond_wire))
}

test "a browser with no WebGPU is told so" {
  expect open_tab("/").is_visible("This page needs WebGPU.")
}

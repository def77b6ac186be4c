import shading { Vec2, vec2 }
import test_tabs { BrowserTab, wait }
import ./column { Column, Line }
import ./looking {
  along_wire, brightness, brightness_along, color_at, drag, drag_call, draw_a_frame, explain,
  is_dark, is_red, layout_in, notice, open_board, tap,
}
import ./plan { Plan }
import ./requests { explain_call, middle_jam }

with test_tabs

// A new board of eight lines has the streams 0 → 6, 1 → 7, 2 → 0, 4 → 2, 5 → 3 and 6 → 4. This is
// its plan after some more connections.
fn plan_after(connections: [(Line, Line)]) -> Plan {
  var plan = copy Exchange.new(3).board.plan
  for (input, output) in connections {
    _ = plan.rearrange(plan.pairing.with_connection(input, output))
  }

  plan
}

fn expect_switches(tab: BrowserTab, layout: Layout, columns: [Column]) {
  for at, column in columns {
    for line in 0..8 {
      // This is above the tracks, where only the body shows.
      body = layout.switch_center(u32(at + 1), u32(line)) - vec2(0, layout.switch_reach().y * 0.85)
      color = color_at(tab, body)
      expect (color.r > color.b) == column.is_crossed(Line(line)) and brightness(color) > 90
    }
  }
}

fn expect_red_route(tab: BrowserTab, layout: Layout, route: [Line], along: F32 = 0.08) {
  for post in 1..5 {
    expect is_red(color_at(tab, along_wire(layout, u32(post), route[post], along)))
  }
}

test "every switch is brass or slate as it's set, and a stream's thread follows them" {
  set_time_limit(8m)
  tab = open_board(8)
  layout = layout_in(tab, 3)
  draw_a_frame(tab)
  expect_switches(tab, layout, plan_after([]).columns)
  expect_red_route(tab, layout, plan_after([]).route_of(0))

  drag(tab, layout.point(0, 0), layout.point(6, 3))
  wait(40s)
  draw_a_frame(tab)
  expect_switches(tab, layout, plan_after([(0, 3)]).columns)
  expect_red_route(tab, layout, plan_after([(0, 3)]).route_of(0))
}

// This runs just beside the thread in the next frame, where only a bead reaches.
fn beads_beside_input_3(tab: BrowserTab) -> List<Bool> {
  layout = layout_in(tab, 3)
  (from, to) = (layout.point(0, 2) + vec2(20, 4.5), layout.wire(0, 2).1 + vec2(-2, 4.5))
  draw_a_frame(tab)
  brightness_along(tab, from, to, 16).map(level => level > 300)
}

test "the beads stand out from their wire, and move along it" {
  set_time_limit(8m)
  tab = open_board(8)
  before = beads_beside_input_3(tab)
  after = beads_beside_input_3(tab)
  expect before.has(true) and before.has(false) and after.has(true) and before != after
}

// Sending 0 to 3 flips the first column's top switch, then the last column's bottom one, and then
// one in the middle. Stream 1 makes way, and stream 2 is left alone.
test "a request rings the switches of its chain, and marks those that are due to move" {
  set_time_limit(8m)
  tab = open_board(8)
  layout = layout_in(tab, 3)
  side = vec2(layout.switch_reach().x, 0)
  (flipped, untouched) = (layout.switch_center(5, 7) + side, layout.switch_center(5, 3) + side)
  (to_ring, to_rim) = (vec2(3, 0), vec2(-0.7, 0))
  drag(tab, layout.point(0, 0), layout.point(6, 3))
  expect notice(tab)
    == "Input 1 → output 4, trading with input 6. 3 switches flip, and 1 other stream makes way."

  wait(600ms)
  draw_a_frame(tab)
  expect brightness(color_at(tab, flipped + to_ring)) > 450
  expect brightness(color_at(tab, untouched + to_ring)) < 200

  wait(4s)
  draw_a_frame(tab)
  expect brightness(color_at(tab, flipped + to_ring)) < 250
  expect brightness(color_at(tab, flipped + to_rim))
    > brightness(color_at(tab, untouched + to_rim)) + 100
}

// A bead may be over any one place, so this takes the dimmest of several.
fn lead_in_brightness(tab: BrowserTab, layout: Layout, input: u32) -> Int {
  (from, to) = (along_wire(layout, 0, input, 0.4), along_wire(layout, 0, input, 0.95))
  brightness_along(tab, from, to, 8).min() else panic("there are eight")
}

test "a disturbed stream glows, and one that's left alone doesn't" {
  set_time_limit(8m)
  tab = open_board(8)
  layout = layout_in(tab, 3)
  draw_a_frame(tab)
  (disturbed, left_alone) = (lead_in_brightness(tab, layout, 1), lead_in_brightness(tab, layout, 2))

  drag(tab, layout.point(0, 0), layout.point(6, 3))
  wait(1500ms)
  draw_a_frame(tab)
  expect lead_in_brightness(tab, layout, 1) > disturbed + 100
  expect lead_in_brightness(tab, layout, 2) < left_alone
}

test "a crossed switch's track bends over to the other row" {
  set_time_limit(8m)
  tab = open_board(8)
  layout = layout_in(tab, 3)
  (entry, exit) = (layout.wire(1, 0).1, layout.wire(2, 2).0)
  bent = stage.on_track(entry, exit, 0.7)
  draw_a_frame(tab)
  expect is_red(color_at(tab, bent)) and not is_red(color_at(tab, vec2(bent.x, entry.y)))
}

test "a stream that's hung up drains along its wire from left to right" {
  set_time_limit(8m)
  tab = open_board(8)
  layout = layout_in(tab, 3)
  tap(tab, layout.point(0, 0))

  // By now the last bead is about halfway along this wire.
  wait(1700ms)
  draw_a_frame(tab)
  expect not is_red(color_at(tab, along_wire(layout, 1, 0, 0.2)))
  expect is_red(color_at(tab, along_wire(layout, 1, 0, 0.8)))
}

// Input 2 is hung up and a switch is jammed after the call, which an explanation doesn't show.
test "each step of an explanation has its own switches, and the streams of the request's moment" {
  set_time_limit(8m)
  tab = open_board(8)
  drag_call(tab, 1, 4)
  tap(tab, layout_in(tab, 3).point(0, 1))
  tap(tab, layout_in(tab, 3).switch_center(2, 0))
  explain(tab)
  layout = layout_in(tab, 3)
  for number in 0..=3 {
    tab.type("Step", "{number}")
    draw_a_frame(tab)
    step = explain_call(0, 3).step(number)
    expect_switches(tab, layout, step.columns)
    expect not is_dark(color_at(tab, layout.point(0, 1)))
    expect not is_red(
      color_at(tab, layout.switch_center(2, 0) + vec2(layout.switch_reach().x + 4, 0))
    )

    // Input 1 is red, and every step but the second picks it out. This is clear of its loose ends.
    if number != 2 { expect_red_route(tab, layout, step.route_of(0), along: 0.2) }
    expect (lead_in_brightness(tab, layout, 1) > 280) == (number is 1 | 2)
  }
}

test "an explanation has no beads, and afterward they're where they stood" {
  set_time_limit(8m)
  tab = open_board(8)
  tab.click("Pause")
  drag_call(tab, 1, 4)
  before = beads_beside_input_3(tab)
  explain(tab)
  expect before.has(true) and not beads_beside_input_3(tab).has(true)

  tab.click("Close")
  expect beads_beside_input_3(tab) == before
}

test "a jam shows at every step" {
  set_time_limit(8m)
  tab = open_board(8)
  tap(tab, layout_in(tab, 3).switch_center(3, middle_jam.line))
  drag_call(tab, 2, 6)
  tab.click("Repair")
  explain(tab)
  layout = layout_in(tab, 3)
  ring = layout.switch_center(3, middle_jam.line) + vec2(layout.switch_reach().x + 4, 0)
  for number in 0..=3 {
    tab.type("Step", "{number}")
    draw_a_frame(tab)
    expect is_red(color_at(tab, ring))
  }
}

// Flip 1 breaks input 2. Flip 2 mends it, by a chain from the top left switch to the bottom right.
test "a step has its ring, its chain, its shaded halves and its loose ends" {
  set_time_limit(8m)
  tab = open_board(8)
  drag_call(tab, 1, 4)
  explain(tab)
  layout = layout_in(tab, 3)
  (first, second) = (layout.switch_center(1, 0), layout.switch_center(5, 7))
  to_ring = vec2(0, layout.switch_reach().y + 3)
  (upper, lower) =
    (along_wire(layout, 3, 0, 0.5) - vec2(0, 15), along_wire(layout, 2, 7, 0.5) + vec2(0, 15))
  on_cross = layout.wire(2, explain_call(0, 3).step(1).route_of(1)[2]).1 + vec2(-5, 5)

  tab.click("Next")
  draw_a_frame(tab)
  expect brightness(color_at(tab, on_cross)) > 550

  tab.click("Next")
  draw_a_frame(tab)
  expect brightness(color_at(tab, second - to_ring)) > 600
  expect brightness(color_at(tab, layout.switch_center(5, 0) + to_ring)) < 150
  expect brightness_along(tab, first.mix(second, 0.3), first.mix(second, 0.32), 6)
    .any(level => level > 400)
  expect color_at(tab, upper).b > color_at(tab, upper).r + 20
  expect color_at(tab, lower).r > color_at(tab, lower).g + 12
  expect brightness(color_at(tab, on_cross)) < 350

  // The last flip is in the middle column, which has no halves.
  tab.click("Next")
  draw_a_frame(tab)
  for at in [second - to_ring, upper, lower] { expect brightness(color_at(tab, at)) < 90 }
}

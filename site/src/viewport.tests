fn zoomed_in() -> Viewport {
  var viewport = Viewport()
  viewport.resize(vec2(800, 600))
  viewport.follow(Motion { x: 200.0, y: 100.0, scale: 4.0 })
  viewport
}

test "what's under the pointer stays under it" {
  expect zoomed_in().to_board(vec2(200, 100)) == vec2(200, 100)
  expect zoomed_in().to_screen(vec2(210, 100)) == vec2(240, 100)
  expect zoomed_in().camera() == Camera2d { top_left: vec2(150, 75), size: vec2(200, 150) }
}

test "the board can't be dragged out of sight" {
  var viewport = zoomed_in()
  viewport.follow(Motion { x: 0.0, y: 0.0, dx: 9000.0, dy: -9000.0 })
  expect viewport.camera().top_left == vec2(0, 450)
}

test "gliding out ends on the whole board" {
  var viewport = zoomed_in()
  for _ in 0..120 { viewport.glide_out(1.0 / 60.0) }
  expect viewport.camera() == Camera2d { top_left: vec2(0, 0), size: vec2(800, 600) }
}

test "a point is centered as far as the edges allow, at the same zoom" {
  var viewport = zoomed_in()
  viewport.center_on(vec2(500, 590))
  expect viewport.camera() == Camera2d { top_left: vec2(400, 450), size: vec2(200, 150) }
}

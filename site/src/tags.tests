import extra/gestures { Motion }
import ./plan
import ./requests { explain_mirror }

fn are_apart(a: Vec2, b: Vec2, clearance: Vec2) -> Bool {
  (a.x - b.x).abs() > clearance.x - 0.01 or (a.y - b.y).abs() > clearance.y - 0.01
}

test "every flip's streams are numbered in view, and no number covers the switch or another" {
  set_time_limit(120s)
  (depth, size) = (plan.Depth(each(3, 5, 8)), each(vec2(320, 260), vec2(568, 170), vec2(1280, 600)))
  scale = each(1.0, 2.0, 10.0)
  (explanation, layout) = (explain_mirror(depth), Layout.new(depth, size))
  var viewport = Viewport()
  viewport.resize(size)
  viewport.follow(Motion { x: 0.0, y: 0.0, scale })
  for count, flip in explanation.flips {
    (step, switch) = (explanation.step(count + 1), layout.center_of(flip.switch()))
    viewport.center_on(switch)
    tags = all(step, layout, viewport)
    for at, tag in tags {
      clearance = layout.switch_reach() * F32(scale) + reach
      expect are_apart(tag.center, viewport.to_screen(switch), clearance)
      expect tags[..at].all(other => are_apart(tag.center, other.center, reach * 2))
      expect tag.center.max(reach).min(size - reach) == tag.center
    }

    // A small board's switch can fill a zoomed view.
    if scale == 1.0 or depth == 8 {
      least = if scale == 1.0 { 3 } else { 1 }
      expect step.streams().all(input => tags.count(tag => tag.input == input) >= least)
    }
  }
}

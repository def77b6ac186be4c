// A switch can be tiny, so each jam gets a red ring in a pool of shadow. That shows at once, even
// before the jam has travelled to its switch.
import gpu
import graphics { RenderPass }
import shading { Quad, Rgba, Vec2, rgb, smoothstep }
import ./plan { SwitchId }
import ./stage { Stage, night }

const alarm = rgb(5.0, 0.08, 0.05)

// These are on the screen, and are measured out from the switch's edge.
const ring_at: F32 = 4
const shadow_reach: F32 = 18

pub fn draw(edit pass: RenderPass, jams: [SwitchId], stage: Stage) {
  if jams.is_empty() { return }
  centers = jams.map(jam => stage.layout.center_of(jam))
  pass.draw_quads(
    gpu.Buffer.of(centers),
    :alpha,
    center => Quad.rectangle(
      center,
      (stage.layout.switch_reach() + shadow_reach / stage.zoom) * 2,
      0,
    ),
    (pixel, center) => color_at(pixel.position_2d() - center, stage),
  )
}

// `at` is measured from the switch's center.
fn color_at(at: Vec2, stage: Stage) -> Rgba {
  outside = stage.outside_switch(at) * stage.zoom
  ring = stage.coverage(((outside - ring_at).abs() - 1.2) / stage.zoom)
  shadow = smoothstep(0, 1, outside) * smoothstep(shadow_reach, shadow_reach * 0.5, outside) * 0.95
  night.mix(alarm, ring).with_alpha(shadow)
}

// The switches. A crossed one is brass and a straight one is slate, so that a column can be read
// even when it's too small to show the tracks inside.
import gpu
import graphics { RenderPass }
import shading { Quad, Rgb, Rgba, Vec2, black, exp, mix, rgb, saturate, smoothstep, vec2 }
import ./board { slots_per_gap }
import ./column { Column, Line }
import ./exchange { Exchange }
import ./layout { column_of_post, post_of_column }
import ./plan { Depth, SwitchId, line_count }
import ./stage { Stage }
import ./threads { Wire }

const slate = rgb(0.009, 0.015, 0.034)
const brass = rgb(0.075, 0.04, 0.008)
const amber = rgb(1.3, 0.75, 0.15)
const flash_color = rgb(3.0, 2.4, 1.5)

// A throw takes this part of a tick, and then its flash fades over a few more.
const throw_ticks: F32 = 0.25
const flash_ticks: F32 = 2.0

// `line` is the upper of its two, and the colors are those of the streams that come in. It's due if
// a change that will throw it is on its way.
pub data Switch {
  post: u32,
  line: u32,
  is_crossed: Bool,
  is_due: Bool,
  is_jammed: Bool,
  ticks_since_throw: F32,
  upper_color: Rgb,
  lower_color: Rgb,
}

pub fn Switch.id(self) -> SwitchId {
  SwitchId { column: column_of_post(@post), line: Line(@line) }
}

pub fn all(exchange: Exchange, wires: [Wire]) -> List<Switch> {
  var switches = at_rest(exchange.board.columns, exchange.depth(), wires)
  for edit switch in switches {
    SwitchId { column, line } = switch.id()
    switch.is_due = switch.is_crossed != exchange.board.plan.columns[column].is_crossed(line)
    switch.ticks_since_throw = F32(exchange.ticks_since_throw(column, line))
  }

  switches
}

// None of them is due to move, or has just moved.
pub fn at_rest(columns: [Column], depth: Depth, wires: [Wire]) -> List<Switch> {
  lines = line_count(depth)
  var switches = List<Switch>()
  for at, column in columns {
    for line in column.switches(lines) {
      switches.push(Switch {
        post: post_of_column(at),
        line,
        is_crossed: column.is_crossed(line),
        is_due: false,
        is_jammed: column.is_jammed(line),
        ticks_since_throw: flash_ticks * 50,
        upper_color: wires[at * lines + line].dyes[slots_per_gap].color,
        lower_color: wires[at * lines + column.twin(line)].dyes[slots_per_gap].color,
      })
    }
  }

  switches
}

pub fn draw(edit pass: RenderPass, switches: gpu.Buffer<Switch>, stage: Stage) {
  pass.draw_quads(
    switches,
    :alpha,
    switch => Quad.rectangle(
      switch.center(stage),
      (stage.layout.switch_reach() + stage.pixel) * 2,
      0,
    ),
    (pixel, switch) => switch.color_at(pixel.position_2d() - switch.center(stage), stage),
  )
}

fn Switch.center(self, stage: Stage) -> Vec2 { stage.layout.switch_center(@post, @line) }

// `at` is measured from the switch's center.
fn Switch.color_at(self, at: Vec2, stage: Stage) -> Rgba {
  reach = stage.layout.switch_reach()
  age = @ticks_since_throw + stage.phase
  thrown = smoothstep(0, throw_ticks, age)
  crossing = if @is_crossed { thrown } else { 1 - thrown }

  outside = stage.outside_switch(at)
  rim = stage.coverage(-outside - min(stage.layout.switch_corner() * 0.4, 1.2 / stage.zoom))
  flash =
    flash_color * exp(-age / flash_ticks) * mix(saturate(4 / reach.y / stage.zoom).powi(2), 1, rim)
  lamp = if @is_due { amber * rim } else { black }
  metal = if @is_jammed { rust(at / reach.y) } else { slate.mix(brass, crossing) }
  body = metal * (1 + rim * 2.2 - at.y / reach.y * 0.3) + flash + lamp

  upper = track_coverage(at, crossing, stage)
  lower = track_coverage(vec2(at.x, -at.y), crossing, stage)
  color = body.mix(@lower_color * 0.6, lower).mix(@upper_color * 0.6, upper)
  color.with_alpha(max(stage.coverage(outside), max(upper, lower)))
}

// A jammed switch has warning stripes.
fn rust(at: Vec2) -> Rgb {
  rgb(0.3, 0.008, 0.006) * (0.65 + 0.35 * smoothstep(-0.2, 0.2, ((at.x + at.y) * 9).sin()))
}

// The track that comes in at the upper left. It bends over as `crossing` goes from 0.0 to 1.0.
fn track_coverage(at: Vec2, crossing: F32, stage: Stage) -> F32 {
  (width, row_height) = (stage.layout.switch_reach().x * 2, stage.layout.row_height())
  along = saturate(at.x / width + 0.5)
  y = (smoothstep(0, 1, along) * crossing - 0.5) * row_height
  slope = 6 * along * (1 - along) * crossing * row_height / width
  stage.coverage((at.y - y).abs() / vec2(1, slope).length() - stage.thread_radius() * 0.8)
}

// The spark, which replays the router's work. It jumps from each flipped switch to the next, back
// and forth between a layer's two columns, and from the outer layers inward.
import shading { rgb, saturate }
import ./chain { Chain }
import ./flip { Flip, flips_in }
import ./layout { Layout }
import ./marks { Mark }
import ./plan { Depth }

pub const gold = rgb(2.6, 1.7, 0.55)

// More flips than this would only be a scribble.
const most_flips = 120

// All of these are in ticks.
const slowest_jump: F32 = 2
const longest_replay: F32 = 18
const fade: F32 = 12

pub type Spark { flips: List<Flip>, age: F32 = 0 }

pub fn Spark.new(chains: [Chain], depth: Depth) -> Spark {
  flips = flips_in(chains, depth)
  Spark { flips: if flips.size <= most_flips { flips } else { [] } }
}

pub fn Spark.advance(edit self, ticks: F32) { @age += ticks }

pub fn Spark.is_over(self) -> Bool { @age > F32(@flips.size) * @jump_ticks() + fade }

fn Spark.jump_ticks(self) -> F32 { min(slowest_jump, longest_replay / F32(max(@flips.size, 1))) }

// As far as the replay has got.
pub fn Spark.marks(self, layout: Layout) -> List<Mark> {
  var shown = List<Mark>()
  for at in 0..@flips.size {
    since_landing = @age - F32(at) * @jump_ticks()
    progress = saturate(1 + since_landing / @jump_ticks())
    if progress > 0 {
      shown += @marks_for(at, progress, saturate(1 - since_landing / fade), layout)
    }
  }

  shown
}

// The whole of it at once.
pub fn Spark.outline(self, layout: Layout) -> List<Mark> {
  var shown = List<Mark>()
  for at in 0..@flips.size { shown += @marks_for(at, 1, 0.7, layout) }
  shown
}

// The jump to one flip, and then a ring where it lands. `progress` runs from 0.0 to 1.0.
fn Spark.marks_for(self, at: Size, progress: F32, strength: F32, layout: Layout) -> List<Mark> {
  (flip, color) = (@flips[at], gold * (strength * strength))
  var shown = List<Mark>()
  if progress == 1 {
    shown.push(marks.around_switch(layout, flip.switch(), color))
  }

  if not flip.continues_chain { return shown }

  from = layout.center_of(@flips[at - 1].switch())
  tip = from.mix(layout.center_of(flip.switch()), progress)
  shown.push(Mark { from, to: tip, width: 1.6, color: color, shape: :dashes })
  if progress < 1 {
    shown.push(Mark { from: tip, to: tip, width: 8, color: color * 3 })
  }

  shown
}

// The glow of disturbed routes. A bead keeps the glow that its stream had when it was launched, so
// the light travels with the change that caused it.
import shading { Rgb, white }
import ./change { Change }
import ./column { Line, max_lines }

// How much of each is left after a tick.
const glow_kept: F32 = 0.965
const hush_kept: F32 = 0.91

// A few streams can blaze, but a whole board that did would only be white.
const most_at_full_glow: F32 = 14

// `hush` dims a rank's other streams, so that the glowing ones stand out.
data RankGlow { streams: [F32; max_lines] = [0; max_lines], hush: F32 = 0 }

pub type Glow { next: RankGlow, by_slot: List<RankGlow> }

// A stream's color at one place, and how much it glows there, from 0.0 to 1.0.
pub data Dye { color: Rgb, glow: F32 = 0 }

pub fn Glow.new(slot_count: Size) -> Glow {
  Glow { next: RankGlow {}, by_slot: List.filled(slot_count, RankGlow {}) }
}

pub fn Glow.stir(edit self, change: Change) {
  count = change.redirected.size + change.disturbed.size
  if count == 0 { return }
  strength = min(most_at_full_glow / F32(count), 1).sqrt()
  for input in change.disturbed {
    @next.streams[input] = max(@next.streams[input], strength * 0.8)
  }

  for input in change.redirected {
    @next.streams[input] = if change.redirected.size <= 2 { 1 } else { strength }
  }

  @next.hush = 1
}

pub fn Glow.tick(edit self) {
  _ = @by_slot.pop()
  @by_slot.insert(0, @next)
  for edit level in @next.streams { level *= glow_kept }
  @next.hush *= hush_kept
}

pub fn Glow.dye(self, slot: Size, input: Line, color: Rgb) -> Dye {
  (glow, hush) = (@by_slot[slot].streams[input], @by_slot[slot].hush)
  Dye { color: color * (1 - hush * 0.78 + glow * 5) + white * (glow * glow * 0.9), glow }
}

// The streams' colors. The inputs are dyed in bands, as the warp of a tartan is, so that the wires
// make a plaid wherever they cross.
import shading { Rgb, srgb }
import ./column { Line }
import ./plan { Depth, line_count }

const crimson = srgb(0xf0283c)
const gold = srgb(0xffb81e)
const emerald = srgb(0x14c864)
const azure = srgb(0x2878ff)
const flame = srgb(0xff6a1e)
const violet = srgb(0x9646ff)
const teal = srgb(0x14d2dc)
const rose = srgb(0xff46a0)
const cream = srgb(0xfff0d2)
const lime = srgb(0xa0f000)
const sky = srgb(0x96c8ff)
const magenta = srgb(0xe61eff)
const blush = srgb(0xffaab4)
const moss = srgb(0x6e8228)
const mint = srgb(0x96ffbe)
const umber = srgb(0x965032)

// A board of 8 lines gets every fourth band, so those all differ.
const bands: [Rgb; 32] = [
  crimson, crimson, cream, crimson, gold, gold, flame, gold,
  emerald, emerald, teal, emerald, azure, azure, violet, azure,
  flame, flame, gold, flame, violet, violet, rose, violet,
  teal, teal, azure, teal, rose, rose, crimson, rose,
]

// The bands have too few colors to give each of 16 inputs its own.
const sixteen: [Rgb; 16] = [
  crimson, cream, gold, magenta, emerald, blush, azure, lime,
  flame, sky, violet, moss, teal, umber, rose, mint,
]

pub fn color_of(input: Line, depth: Depth) -> Rgb {
  if line_count(depth) == sixteen.size { return sixteen[input] }
  bands[Int(input) * bands.size / line_count(depth)]
}

// In an explanation, a stream is bright or dim all along its length. The light of crowded threads
// adds up, so a larger board's are dimmer.
pub fn still_color_of(input: Line, depth: Depth, is_bright: Bool) -> Rgb {
  color_of(input, depth) * (if is_bright { 1.5 } else { 0.75 / F32(depth) })
}

// The ranks are the weft. Their beads come large and small in a repeat, which makes upright
// stripes.
const weft: [F32; 8] = [1.0, 1.0, 1.0, 0.62, 0.62, 1.0, 0.62, 0.62]

pub fn bead_size(launched_at: Int) -> F32 { weft[launched_at.floor_mod(weft.size)] }

// How far a stream's beads lag behind their rank, from -0.5 to 0.5. It zigzags, as a herringbone
// does.
pub fn twill(input: Line) -> F32 { F32((Int(input) % 8 - 4).abs()) / 4 - 0.5 }

const red = Rgb { r: 1, g: 0, b: 0 }

test "a disturbed stream glows behind the change, and not ahead of it" {
  var glow = Glow.new(10)
  glow.stir(Change { redirected: [1], disturbed: [2], flip_count: 1, chains: [] })
  for _ in 0..4 { glow.tick() }
  expect glow.dye(3, 1, red).glow > glow.dye(3, 2, red).glow > glow.dye(0, 2, red).glow > 0.5
  expect glow.dye(4, 2, red) == Dye { color: red }
  expect glow.dye(3, 0, red).color.r < 0.5

  for _ in 0..200 { glow.tick() }
  expect glow.dye(9, 1, red).glow < 0.01 and glow.dye(9, 0, red).color.r > 0.99
}

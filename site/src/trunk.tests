test "a girth of 110 cm is 33 cm of wood at the chest, and 12 cm less ten metres higher" {
  trunk = Trunk { girth: 110, height: 120 }
  expect trunk.diameter_at(13) == 33
  expect trunk.diameter_at(113) == 21
}

test "the flare at the foot isn't counted" {
  expect Trunk { girth: 110, height: 120 }.diameter_at(0) == 33
}

test "a diameter is rounded down" {
  expect Trunk { girth: 100, height: 50 }.diameter_at(13) == 29
  expect Trunk { girth: 101, height: 50 }.diameter_at(13) == 30
}

test "wood that's a hair under a whole centimetre isn't rounded up to it" {
  // These are 29.98 cm and 39.93 cm wide, so neither makes the grade that starts just above.
  expect Trunk { girth: 105, height: 50 }.diameter_at(25) == 29
  expect Trunk { girth: 137, height: 50 }.diameter_at(27) == 39
}

test "a thin trunk tapers to nothing" {
  expect Trunk { girth: 30, height: 200 }.diameter_at(200) == 0
}

test "a stretch may end at a fault, but not reach into it" {
  rot = Fault { kind: :rot, from: 30, to: 40 }
  expect not rot.is_within(10, 30) and not rot.is_within(40, 60)
  expect rot.is_within(10, 31) and rot.is_within(39, 60) and rot.is_within(32, 38)
}

test "a stretch may end at a bend, but not run across it" {
  bend = Fault { kind: :bend, from: 30, to: 30 }
  expect not bend.is_within(10, 30) and not bend.is_within(30, 50)
  expect bend.is_within(29, 31)
}

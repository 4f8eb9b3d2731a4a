fn sized(length: u32, width: u32, height: u32) -> Dimensions {
  Dimensions { length, width, height }
}

// Large, small and medium, so that the order of the list is no help.
const bank = [sized(640, 380, 410), sized(640, 380, 80), sized(640, 380, 190)]

test "the smallest compartment that holds the box is chosen" {
  expect choose_compartment(sized(300, 200, 50), bank, 5) == 1
  expect choose_compartment(sized(300, 200, 150), bank, 5) == 2
  expect choose_compartment(sized(300, 300, 300), bank, 5) == 0
  expect choose_compartment(sized(700, 100, 50), bank, 5) is none
}

test "the clearance is left on both sides, to the millimeter" {
  expect choose_compartment(sized(630, 370, 70), bank, 5) == 1
  expect choose_compartment(sized(630, 370, 71), bank, 5) == 2
  expect choose_compartment(sized(630, 371, 70), bank, 5) == 0
  expect choose_compartment(sized(631, 370, 70), bank, 5) is none
}

test "a box may be laid on its side, but not set diagonally" {
  expect choose_compartment(sized(200, 60, 600), bank, 5) == 1
  expect choose_compartment(sized(660, 10, 10), bank, 0) is none
}

test "of compartments with the same volume, the first is chosen" {
  equals = [sized(10, 10, 10), sized(100, 200, 400), sized(200, 200, 200)]
  expect choose_compartment(sized(50, 50, 50), equals, 0) == 1
}

test "the choice is right with no compartments, and with the largest figures" {
  most = u32.max_value()
  huge = sized(most, most, most)
  expect choose_compartment(sized(1, 1, 1), [], 0) is none
  expect choose_compartment(huge, [huge, huge], 0) == 0
  expect choose_compartment(huge, [huge], most) is none
}

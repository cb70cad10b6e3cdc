import ./pictures { shape_of }

const piece = Measures { area: 32, perimeter: 32, corners: 14, parts_less_holes: 1 }
const cape = Measures { area: 64, perimeter: 38, corners: 10, parts_less_holes: 1 }

fn faults(first: Measures, whole: Measures, has_hole: Bool = false) -> Int {
  score(8, [first, piece], whole, has_hole).faults
}

test "an overlap, a scrap and a plain L are faults" {
  expect faults(piece, cape) == 0
  expect faults(piece, Measures { ..cape, area: 63 }) > 0
  expect faults(Measures { ..piece, area: 18 }, cape) > 0
  expect faults(Measures { ..piece, corners: 6 }, cape) > 0
}

test "a piece that has a hole, or closes one off at a corner, is a fault" {
  expect faults(Measures { ..piece, parts_less_holes: 0 }, cape) > 0
  expect faults(Measures { ..piece, pinches: 1 }, cape) > 0
}

test "a straight seam across the cape is a fault" {
  expect faults(piece, Measures { ..cape, corners: 24 }) > 0
}

test "a hole is a fault unless it was asked for" {
  holed = Measures { ..cape, parts_less_holes: 0 }
  expect faults(piece, holed, has_hole: true) == 0
  expect faults(piece, holed) > 0 and faults(piece, cape, has_hole: true) > 0
}

test "a cape that shows the pieces' jagged edges is duller than one that hides them" {
  back_to_back = Measures { ..cape, perimeter: 48, corners: 24 }
  expect dullness(8, [piece, piece], back_to_back) > dullness(8, [piece, piece], cape)
}

test "a square with one cell out of place is nearly square" {
  expect is_nearly_square(3, shape_of(each("##.. #### ###.", "..# ### ### ##.")))
  expect not is_nearly_square(3, shape_of("#... #### ####"))
}

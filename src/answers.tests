import ./pictures { shape_of }
import ./samples

fn is_shortest(length: Int, side: Int, picture: Str, is_striped: Bool = false) -> Bool {
  rules_out_under(length, grid.square(side), shape_of(picture), is_striped)
    and not rules_out_under(length + 1, grid.square(side), shape_of(picture), is_striped)
}

test "a piece may be a single cell, which plugs the hole" {
  expect is_shortest(5, 5, ".#... ####. ##### ##.## ##### ..### ..###")
  cape = """
    ...##### ...##### ..###### ..###### ######## ######## ##.##### ########
    .####... .####... ..###...
    """
  expect is_shortest(6, 8, cape)
}

test "finds the shortest answer for a cape with no hole" {
  cape = """
    ######. ######. ####### ####### ####### ####### ####### #######
    ####... ##..... ##..... ##.....
    """
  expect is_shortest(9, 8, cape)
}

test "finds the shortest answer at the largest side that's searched" {
  cape = """
    ####.......... ####.......... ########...... .#######...... ..############
    .....######### .....######### ......######## .......####### .......#######
    .......####### ........###### ........###### ........######
    """
  expect is_shortest(9, 10, cape)
}

test "finds the shortest answer on striped cloth" {
  cape = "######.. ######## ######## ######## #######. ######.. ######.. ######.. .#####.. ..####.."
  expect is_shortest(9, 8, cape, is_striped: true)
}

test "an answer that spoils the stripes doesn't count" {
  expect is_shortest(2, 3, "#########")
  expect rules_out_under(100, grid.square(3), shape_of("#########"), is_striped: true)
}

test "confirms a key that other answers only equal" {
  // Each of the three bars can also be turned end for end.
  expect confirms_key(samples.hook())
}

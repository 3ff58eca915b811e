import ./helpers { test_ground }

test "the heat falls off with the distance from the nearest magma" {
  embers = all_squares.map(square => "{test_ground.embers(square)}").join("")
  expected = """
    000000000000000
    111000000000000
    232100000000000
    333100000000000
    333100000000011
    232100000000123
    111000000000133
    """
  expect embers == expected.replace("\n", "")
}

expect Ground { ..test_ground, magma: [] }.embers(Square { column: 2, row: 3 }) == 0

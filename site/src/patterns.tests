import ./pose { ankle_end, length, toe_start }

test "a pattern stays on its sock, and the foot that's kept in view has a whole repeat of it" {
  spots = each(Pattern.all).polygons().flat_map(polygon => polygon)
  expect spots.all(spot => spot.across.abs() <= half_width + 0.001)
  expect spots.all(spot => cuff_end <= spot.along <= length - 15.0)
  expect spots.any(spot => ankle_end < spot.along < toe_start)
  expect toe_start - ankle_end - 4.0 > repeat_length
}

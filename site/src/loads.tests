import colors
import palette

test "a load's yarns can be told apart by their lightness alone" {
  load = each(Load.all)
  [light, middling, dark] =
    yarns_of(load).filter_map(yarn => colors.parse(yarn.color)) else panic("not three yarns")
  expect palette.contrast(light, middling) >= 2.9 and palette.contrast(middling, dark) >= 2.9
}

expect Load.pinks.describe(Sock { cuff: 0, heel: 2, toe: 1, pattern: 2 })
  == "lemon cuff, plum heel, teal toe, zigzags"

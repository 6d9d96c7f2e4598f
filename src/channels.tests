fn narrow(center: Megahertz) -> Channel { Channel { center, width: 20 } }

test "channels that only touch don't overlap" {
  expect not narrow(5180).overlaps(narrow(5200))
  expect narrow(5180).overlaps(narrow(5199))
  expect narrow(5180).overlaps(narrow(5180))
}

test "a wide channel overlaps the narrow ones inside it, and no others" {
  wide = Channel { center: 5210, width: 80 }
  inside = narrow(each(5180, 5200, 5220, 5240))
  outside = narrow(each(5160, 5260))
  expect wide.overlaps(inside) and inside.overlaps(wide)
  expect not wide.overlaps(outside) and not outside.overlaps(wide)
}

test "half a megahertz is an overlap" {
  expect Channel { center: 5192, width: 5 }.overlaps(narrow(5180))
  expect not Channel { center: 5193, width: 5 }.overlaps(narrow(5180))
}

test "Wi-Fi channel numbers" {
  expect center_of_number(1) == 2412
  expect center_of_number(13) == 2472
  expect center_of_number(14) == 2484
  expect center_of_number(36) == 5180
  expect center_of_number(177) == 5885
  expect center_of_number(each(-1, 0, 15, 31, 178, 5180)) is none
}

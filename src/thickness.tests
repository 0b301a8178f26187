fn diameters(profile: Profile, height: Length) -> Text {
  List.filled_by(height + 1, z => diameter_at(profile, z, height).text()).join(" ")
}

test "one diameter is used all the way up" { expect diameters([0.5], 2) == "0.500 0.500 0.500" }

test "two diameters make a taper, rounded to the nearest micrometer" {
  expect diameters([0.8, 0.4], 3) == "0.800 0.667 0.533 0.400"
}

test "more diameters are spaced evenly" {
  expect diameters([1, 0.5, 2], 4) == "1.000 0.750 0.500 1.250 2.000"
  expect diameters([1, 0.4, 1], 3) == "1.000 0.600 0.600 1.000"
}

test "a profile may have more diameters than the sample has heights" {
  expect diameters([1, 2, 3, 4], 1) == "1.000 4.000"
}

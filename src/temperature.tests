test "kelvin converts to the nearest whole mired" {
  expect to_mireds(5_600) == 179  // 178.57
  expect to_mireds(5_500) == 182  // 181.82
  expect to_mireds(3_000) == 333  // 333.33
  expect to_mireds(1) == 1_000_000
  expect to_mireds(Int.max_value()) == 0
}

test "a half rounds up" {
  expect to_mireds(3_200) == 313
  expect to_mireds(16_000) == 63
  expect shifted(3_200, 7) == 3_125
  expect shifted(3_200, -185) == 7_813  // 128 mireds are 7,812.5 K.
}

test "one shift moves a cool lamp by more kelvin than a warm one" {
  expect shifted(2_000, -100) == 2_500
  expect shifted(5_000, -100) == 10_000
}

test "no shift leaves a lamp as it is" {
  expect shifted(3_200, 0) == 3_200
  expect shifted(20_001, 0) is none
  expect shifted(999, 0) is none
}

test "both ends of the range are allowed, and a mired beyond them is refused" {
  expect shifted(5_000, -150) == 20_000
  expect shifted(5_000, -151) is none
  expect shifted(5_000, 800) == 1_000
  expect shifted(5_000, 801) is none
}

test "a shift to zero mireds or below is refused" {
  expect shifted(5_000, each(-200, -201, -400)) is none
}

test "a lamp that's out of range can be corrected into it" { expect shifted(25_000, 160) == 5_000 }

test "a temperature is whole kelvin, with or without its unit" {
  expect read_kelvin(each("3200", "3200K", "3200 k")) == 3_200
  expect read_kelvin(each("", "K", "0", "-3200", "3200.5", "3200KK")) is none
}

test "a lamp is whole kelvin from 100 up, and any lower number is its watts" {
  expect read_lamp_kelvin(each("100", "100K", "+100 k")) == 100
  expect read_lamp_kelvin(each("99", "2K", "0", "-3200", "2.5K", "99.9")) fails :watts
  expect read_lamp_kelvin(each("", "warm", "100.0", "3200.5", "2KK")) fails :not_kelvin
}

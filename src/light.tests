fn values(value: F64, unit: Unit, throw: Throw?) -> List<Text> {
  conversions(Amount { value, unit }, throw)
    .map(each => "{each.value.to_fixed(3)} {each.unit.name}")
}

test "reads an amount with its unit" {
  expect read_amount(each("5000lm", "5e3 LM", "5000 lumens"))
    == Amount { value: 5000, unit: :lumens }
  expect read_amount(each("0.5lx", ".5lux")) == Amount { value: 0.5, unit: :lux }
  expect read_amount("-0fc")?.value.bits() == 0
  expect read_amount(each("5000", "lm", "-1lm", "nanlm", "inflm", "1e999lm", "5cd")) is none
}

test "reads a distance with its unit" {
  expect read_meters(each("3.048m", "10ft", "10 FT")) == 3.048
  expect read_meters(each("3", "0m", "-1ft", "3mm", "3cm")) is none
}

// A candela is 4π lumens all round, and gives one lux at a meter, or one foot-candle at a foot.
test "agrees with the definitions of the units" {
  expect values(4 * pi, :lumens, Throw { meters: 1, beam: 360 })
    == ["12.566 lumens", "1.000 lux", "0.093 foot_candles"]
  expect values(1, :foot_candles, Throw { meters: 0.3048, beam: 360 })
    == ["12.566 lumens", "10.764 lux", "1.000 foot_candles"]
}

test "light falls with the square of the distance, and rises as the beam narrows" {
  expect values(4000 * pi, :lumens, Throw { meters: 2, beam: 360 })[1] == "250.000 lux"
  expect values(4000 * pi, :lumens, Throw { meters: 2, beam: 180 })[1] == "500.000 lux"
  expect values(4000 * pi, :lumens, Throw { meters: 2, beam: 120 })[1] == "1000.000 lux"
}

test "without a throw, lumens don't convert" {
  expect values(100, :lumens, none) == ["100.000 lumens"]
  expect values(100, :lux, none) == ["100.000 lux", "9.290 foot_candles"]
}

test "numbers that a float can't hold are refused" {
  expect values(1e308, :foot_candles, none) fails TooExtreme {}
  throw = Throw { meters: each(1e-200, 1e200), beam: 360 }
  expect values(each(0.0, 1.0), each(Unit.all), throw) fails TooExtreme {}
}

test "light that's too faint for a float is refused, and not shown as none" {
  expect values(1e-300, :lumens, Throw { meters: 1e100, beam: 360 }) fails TooExtreme {}
  expect values(0, :lux, none) == ["0.000 lux", "0.000 foot_candles"]
}

test "an amount or a beam that has lost its digits in a float is refused" {
  expect read_amount(each("1e-400lm", "-1e-400lux", "1.234e-322lm")) is none
  expect values(1, :lumens, Throw { meters: 1e300, beam: 1e-320 }) fails TooExtreme {}
}

// Beyond a float's range, among the smallest floats, near where a square leaves it, and ordinary.
const powers = [-400, -322, -310, -160, -20, -3, 20, 150, 300, 400]

// The right answers are worked out as logarithms, which no size of number troubles.
test "at any size, a conversion is right or is refused" {
  (amount_power, meters_power, beam_power) = (each(powers), each(powers), each(powers[1..6]))
  is_ordinary = [amount_power, meters_power, beam_power].all(power => power.abs() <= 20)
  unit = each(Unit.all)
  amounts = read_and_convert("1.234e{amount_power}{unit.symbols[0]}", meters_power, beam_power)
  expect amounts is not none or not is_ordinary

  // A narrow beam lights a disk, whose radius is the distance times half of the angle.
  area = pi.log10() + 2 * (F64(meters_power + beam_power) + (pi / 360).log10())
  lux_in_one = [-area, 0, -F64(0.09290304).log10()]
  for converted in amounts else [] {
    expected = F64(1.234).log10()
      + F64(amount_power)
      + lux_in_one[Int(unit)]
      - lux_in_one[Int(converted.unit)]
    expect (converted.value.log10() - expected).abs() < 1e-9
  }
}

fn read_and_convert(amount: Str, meters_power: Int, beam_power: Int) -> List<Amount>? {
  beam = try Degrees.of(try "1e{beam_power}".to_float())
  throw = Throw { meters: try read_meters("1e{meters_power}m"), beam }
  conversions(try read_amount(amount), throw) catch TooExtreme(_) { return none }
}

type Beam = Int where 1 <= it <= 360

test "converting there and back gives the same amount" (
  value: u32,
  unit: Unit,
  centimeters: u16,
  beam: Beam,
) {
  throw = Throw { meters: (F64(centimeters) + 1) / 100, beam: F64(beam) }
  for there in conversions(Amount { value: F64(value), unit }, throw) {
    back = conversions(there, throw)[Int(unit)]
    expect back.unit == unit and (back.value - F64(value)).abs() <= F64(value) * 1e-14
  }
}

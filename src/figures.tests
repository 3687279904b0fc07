import printf
import ./helpers { gel, thousandths }
import ./stack { Transmission, share_passed }

test "a shift has its sign" {
  expect [26, 0, -18].map(n => signed(n)) == ["+26", "0", "-18"]
}

test "a measurement keeps four digits, or all of its whole ones" {
  expect [0.0, 2.5, 10.76391, 999.96, 123456.7, 0.0012344, 1e-9, 1e20].map(x => measured(x))
    == ["0", "2.5", "10.76", "1000", "123457", "0.001234", "1e-09", "1e+20"]
}

fn share_of(transmissions: [Transmission]) -> Share {
  share_passed(transmissions.map(transmission => gel("", 0, transmission)))
}

fn percent_of(transmissions: [Transmission]) -> Text { percent(share_of(transmissions)) }

test "a percentage is the exact product, rounded once" {
  expect percent_of([0.55]) == "55%"
  expect percent_of([0.55, 0.55, 0.5]) == "15.13%"       // 15.125
  expect percent_of([0.85, 0.85, 0.34]) == "24.57%"      // 24.565
  expect percent_of([0.123449999999999999]) == "12.34%"  // Its nearest float is 0.12345's.
}

test "only a stack that passes no light is shown as 0%" {
  expect percent_of([0.5, 0]) == "0%"
  expect percent_of(List.filled(400, Transmission(0.1))) == "1e-398%"
}

test "a half rounds up, whichever side of it the nearest float is on" {
  expect [1.5625, 1.0005, 2.0005, 1000.5, 1.2345e20].map(x => measured(x))
    == ["1.563", "1.001", "2.001", "1001", "1.235e+20"]
}

test "an exponent is written below 0.0001, and from 10^15 up" {
  expect [0.0001, 0.000099996, 0.00009999, 999999999999999.0, 1e15, 9.9996e20].map(x => measured(x))
    == ["0.0001", "0.0001", "9.999e-05", "999999999999999", "1e+15", "1e+21"]
  expect measured(F64.max_value()) == "1.798e+308"
}

type Digits = Int where 0 <= it <= 9_999_999

// A last digit of 1 keeps the number off the halves, which printf rounds in its own way.
test "a measurement is written as C's printf writes it" (digits: Digits, exponent: i8) {
  for power in [Int(exponent), Int(exponent) % 16] {
    x = F64.from_decimal(10 * digits + 1, power)
    expect measured(x)
      == if 1e3 <= x < 1e15 { x.to_fixed(0) } else { printf.format_double(x, 'g', 4) }
  }
}

fn stops_of(transmissions: [Transmission]) -> Text { stops(share_of(transmissions)) }

test "stops are the light that's lost, to one decimal" {
  expect stops_of([]) == "0.0" and stops_of([1]) == "0.0"
  expect stops_of([0.34]) == "1.6"
  expect stops_of([0.5, 0.25]) == "3.0"
  expect stops_of(List.filled(4, Transmission(0.000000000000000001))) == "239.2"
}

// A quarter of a stop passes 0.84089641525371454303.
test "stops are rounded from the exact light, even where floats can't tell" {
  expect stops_of([0.840896415253714544]) == "0.2"
  expect stops_of([0.840896415253714543]) == "0.3"
}

type Thousandths = Int where 1 <= it <= 1_000

test "stops agree with a logarithm" (drawn: [Thousandths; 2]) {
  stacked = drawn.map(n => thousandths(n))
  expect stops_of(stacked) == (1e6 / F64(drawn[0] * drawn[1])).log2().to_fixed(1)
}

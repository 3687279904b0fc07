// What the tests of several modules share.
import ./drawing
import ./sheet { Row, Sheet }
import ./stack { Fraction, Gel, Shift, Transmission }
import ./temperature { LampKelvin }

// Types for generated inputs.
pub type SmallShift = Int where -300 <= it <= 300
pub type Hundredths = Int where 0 <= it <= 100
pub type KelvinNearRange = Int where 800 <= it <= 30_000

pub fn gel(name: Str, shift: Shift, transmission: Transmission = 0.5) -> Gel {
  Gel { name, shift, transmission }
}

pub fn thousandths(count: Int) -> Transmission {
  Transmission.of(Fraction.units(count * 1_000_000_000_000_000)) else panic("at most 1")
}

// Converts between kelvin and mireds with none of the program's code.
pub fn nearest_reciprocal(n: Int) -> Int { (2_000_000 + n) / (2 * n) }

// What a lamp becomes, or none if that's out of range, again with none of the program's code.
pub fn model_result(lamp: Int, shift: Int) -> Int? {
  mireds = nearest_reciprocal(lamp) + shift
  if mireds <= 0 { return none }
  kelvin = if shift == 0 { lamp } else { nearest_reciprocal(mireds) }
  if 1_000 <= kelvin <= 20_000 { kelvin } else { none }
}

pub fn row_of(lamp: LampKelvin, gels: [Gel], name: Str = "Bare lamp") -> Row {
  Row.of(lamp, gels, name) else panic("out of range")
}

// The file that's saved for these rows.
pub fn ppm_of(rows: [Row]) -> List<u8> {
  var file = List<u8>()
  drawing.write_ppm(Sheet(rows), part => file.extend(part))
  file
}

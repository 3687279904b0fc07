// Helpers for the tests that draw a gel list, and check the output with arithmetic of their own.
import ../helpers { Hundredths, SmallShift, nearest_reciprocal }

pub type DrawnGels = [(SmallShift, Hundredths); 3]

pub type GelPosition = Int where 0 <= it <= 2
pub type DrawnStack = List<GelPosition> where 1 <= it.size <= 6

pub const gel_names = ["A", "B", "C"]

// The gel list, which has a stock column if it's given a stock.
pub fn csv_of(drawn: DrawnGels, stock: [Int] = []) -> Text {
  var list = "name,shift,transmission{if stock.is_empty() { "" } else { ",stock" }}\n"
  for at, (shift, light) in drawn {
    list.add("{gel_names[at]},{shift},{light / 100}.{(light % 100).zero_pad(2)}")
    list.add(if stock.is_empty() { "\n" } else { ",{stock[at]}\n" })
  }

  list
}

// A lamp that this stack brings to the target, if there's one. Lamps that are drawn freely seldom
// have a match.
pub fn lamp_needing(stacked: [GelPosition], drawn: DrawnGels, target: Int) -> Int {
  nearest_reciprocal(max(nearest_reciprocal(target) - stacked.sum(at => drawn[at].0), 1))
}

pub fn cells_of(line: Str) -> List<Text> {
  line.split_text("  ").map(cell => Text(cell.trim())).filter(cell => not cell.is_empty())
}

pub fn number_in(cell: Str) -> Int {
  cell.replace(",", "").trim_suffix(" K").to_int() else panic("not a number")
}

// Reads "2 x A, C" as [0, 0, 2].
pub fn sheets_named(cell: Str) -> List<Int> {
  if cell == "no gels" { return [] }

  cell.split_text(", ").list().flat_map(part => {
    (first, second) = part.cut_text(" x ")
    at = gel_names.find(second else first) else panic("not one of the gels")
    List.filled(if second is none { 1 } else { number_in(first) }, at)
  })
}

// Whether a cell is within half a unit of its fourth digit from what these sheets leave of `bare`.
// It goes by logarithms, since a thick stack's light is too little for a float.
pub fn shows_light(cell: Str, bare: F64, drawn: DrawnGels, sheets: [Int]) -> Bool {
  (digits, exponent) = cell.trim_suffix("%").cut('e')
  shown = digits.to_float() else panic("not a number")
  if sheets.any(at => drawn[at].1 == 0) { return shown == 0 }

  var power = bare.log10() - F64(number_in(exponent else "0"))
  for at in sheets { power += F64(drawn[at].1).log10() - 2 }
  unit = F64(10).pow(min(shown.log10().floor() - 3, 0))
  (shown - F64(10).pow(power)).abs() <= 0.500001 * unit
}

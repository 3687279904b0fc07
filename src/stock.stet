// The sheets that are left of each gel.

pub type Sheets = Int where it >= 0

// In the order of the gel list, with none for an endless roll.
pub type Stock = List<Sheets?>

// A stack, as the position of each sheet's gel in the list.
pub type Picks = List<Int>

// Whether `whole` has every sheet of `part`.
pub spec fn is_part_of(part: [Int], whole: [Int]) -> Bool {
  every gel in part { part.count_of(gel) <= whole.count_of(gel) }
}

pub fn can_cut(stock: Stock, picks: [Int]) -> Bool {
  picks.all(at => if stock[at] is some(left) {
    picks.count(each => each == at) <= left
  } else {
    true
  })
}

pub fn after_cutting(take stock: Stock, picks: [Int]) -> Stock {
  var rest = stock
  for at in picks {
    if rest[at] is some(left) { rest[at] = left - 1 }
  }

  rest
}

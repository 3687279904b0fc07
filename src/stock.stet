// The sheets that are left of each gel.
import ./stack { Picks }

pub type Sheets = Int where it >= 0

// In the order of the gel list, with none for an endless roll.
pub type Stock = List<Sheets?>

// The stacks that each lamp may take.
pub type Choices = List<List<Picks>>

// Whether `whole` has every sheet of `part`.
pub spec fn is_part_of(part: [Int], whole: [Int]) -> Bool {
  every gel in part { part.count_of(gel) <= whole.count_of(gel) }
}

pub spec fn is_enough_for(stock: Stock, picks: [Int]) -> Bool {
  every gel, sheets in stock {
    if sheets is some(left) { picks.count_of(gel) <= left }
  }
}

// Each gel is short by just the stack's sheets of it, and a roll stays a roll.
pub spec fn is_left_after(rest: Stock, stock: Stock, picks: [Int]) -> Bool {
  rest.size == stock.size and every gel, sheets in stock {
    if sheets is some(had) {
      rest[gel] is some(left) and left == had - picks.count_of(gel)
    } else {
      rest[gel] is none
    }
  }
}

pub fn can_cut(stock: Stock, picks: [Int]) -> Bool {
  claim result == is_enough_for(stock, picks)
  claim if result {
    every gel in picks { gel < stock.size }
  }

  picks.all(at => if stock[at] is some(left) {
    picks.count(each => each == at) <= left
  } else {
    true
  })
}

pub fn after_cutting(take stock: Stock, picks: [Int]) -> Stock {
  claim is_left_after(result, old stock, picks)

  var rest = stock
  for at in picks {
    if rest[at] is some(left) { rest[at] = left - 1 }
  }

  rest
}

// The sheets that are left of each gel.

pub type Sheets = Int where it >= 0

// In the order of the gel list, with none for an endless roll.
pub type Stock = List<Sheets?>

// A stack, as the position of each sheet's gel in the list.
pub type Picks = List<Int>

// The plain tree's apple, and the twelve that can be grafted onto it.

// The families stand in a ring, in this order, and wood only knits with its own family or the next.
pub table Family | label: Str {
  codlin         | "Codlin"
  pippin         | "Pippin"
  pearmain       | "Pearmain"
  glass          | "Glass"
  russet         | "Russet"
}

pub type Vigor = Int where 1 <= it <= 9
pub type Thirst = Int where 1 <= it <= 12

// Vigor is how hard the wood pulls at a fork, and thirst is the sap that one apple takes.
pub table Variety | label: Str    | family: Family | vigor: Vigor | thirst: Thirst {
  plain           | "Plain"       | :codlin        | 6            | 4
  bellringer      | "Bellringer"  | :codlin        | 8            | 5
  thunderhead     | "Thunderhead" | :codlin        | 9            | 5
  harlequin       | "Harlequin"   | :pippin        | 7            | 5
  lamplighter     | "Lamplighter" | :pippin        | 5            | 6
  ladybird        | "Ladybird"    | :pippin        | 3            | 7
  satchel         | "Satchel"     | :russet        | 7            | 5
  foxcoat         | "Foxcoat"     | :russet        | 5            | 6
  dormouse        | "Dormouse"    | :russet        | 2            | 7
  inkwell         | "Inkwell"     | :pearmain      | 3            | 8
  rosewater       | "Rosewater"   | :pearmain      | 3            | 9
  hoarfrost       | "Hoarfrost"   | :glass         | 3            | 9
  moonglass       | "Moonglass"   | :glass         | 2            | 10
}

pub const twelve: List<Variety> = Variety.all.filter(variety => variety != :plain)

pub fn Variety.is_delicate(self) -> Bool { @vigor <= 3 }

pub fn Variety.is_vigorous(self) -> Bool { @vigor >= 7 }

expect twelve.size == 12
expect twelve.count(variety => variety.is_delicate()) == 6

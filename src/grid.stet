// The mountainside is a grid of plots. The ridge is to the north, and the valley to the south.

pub const column_count = 13
pub const row_count = 16
pub const valley_row = row_count - 1

pub type Column = Int where 0 <= it < column_count
pub type Row = Int where 0 <= it < row_count

// When two directions pull the die equally, it takes the one that's listed first.
pub table Direction | columns: Int | rows: Int | arrow: Str {
  south             | 0            | 1         | "v"
  west              | -1           | 0         | "<"
  east              | 1            | 0         | ">"
  north             | 0            | -1        | "^"
}

pub table opposite(direction: Direction) -> Direction {
  :south => :north
  :west  => :east
  :east  => :west
  :north => :south
}

pub data Plot { column: Column, row: Row }

// Returns none at the edge of the map.
pub fn Plot.neighbor(self, direction: Direction) -> Plot? {
  Plot {
    column: try Column.of(@column + direction.columns),
    row: try Row.of(@row + direction.rows),
  }
}

pub fn column_letter(column: Column) -> Char { Char('A' + u8(column)) }

// Players call the plots A1 to M16.
pub fn Plot.label(self) -> Text { "{column_letter(@column)}{@row + 1}" }

pub fn Plot.parse(label: Str) -> Plot? {
  letter = (try label.get(0)).lower_ascii()
  number = try label.bytes[1..].parse_digits(10)
  if not 1 <= number <= row_count { return none }
  Plot { column: try Column.of(Int(letter) - Int('a')), row: Int(number) - 1 }
}

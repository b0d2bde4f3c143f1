// The natural slope, and the works that villages add to it.
import ./grid { column_count, Direction, Plot, row_count }

pub type Height = Int where 10 <= it <= 99

pub type Work = chute(Direction) | bank
pub type Works = Map<Plot, Work>

// The ledges and gullies bend each entry column's path, and lead no more than three to one plot.
const relief: [[Height; column_count]; row_count] = [
  [66, 66, 66, 63, 66, 66, 66, 66, 66, 67, 64, 65, 65],
  [63, 64, 65, 62, 65, 65, 65, 65, 65, 66, 63, 60, 63],
  [59, 60, 60, 60, 60, 59, 59, 59, 60, 61, 62, 59, 62],
  [54, 54, 54, 54, 54, 54, 54, 55, 55, 56, 57, 58, 57],
  [50, 50, 50, 50, 49, 48, 52, 53, 54, 54, 54, 55, 54],
  [48, 47, 47, 47, 46, 47, 51, 52, 52, 52, 52, 51, 52],
  [42, 42, 41, 45, 45, 45, 45, 45, 47, 46, 46, 47, 46],
  [41, 40, 40, 44, 44, 43, 42, 41, 41, 40, 44, 44, 40],
  [38, 38, 38, 38, 38, 38, 39, 39, 40, 39, 43, 43, 39],
  [36, 35, 35, 36, 37, 36, 32, 36, 37, 36, 37, 36, 36],
  [34, 33, 34, 35, 34, 35, 31, 35, 35, 33, 33, 33, 33],
  [30, 26, 28, 29, 29, 30, 30, 30, 29, 30, 30, 31, 31],
  [29, 25, 25, 26, 25, 24, 24, 23, 27, 27, 27, 27, 28],
  [22, 22, 22, 22, 22, 22, 22, 22, 26, 25, 23, 23, 27],
  [15, 19, 19, 15, 16, 15, 19, 20, 21, 21, 21, 22, 26],
  [14, 18, 18, 14, 14, 14, 18, 18, 18, 18, 18, 19, 20],
]

pub fn height(plot: Plot) -> Height { relief[plot.row][plot.column] }

// The mountain has no hollow that could hold the die.
pub proof fn south_is_downhill(plot: Plot) {
  claim if plot.neighbor(:south) is some(below) { height(below) < height(plot) }
}

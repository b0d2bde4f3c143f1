// What a village can do to the mountain.
import ./grid { Plot }
import ./ground { Work }

pub type Order = claim(Plot) | build(Plot, Work) | level(Plot)

pub const chute_labor = 2
pub const bank_labor = 1
pub const leveling_labor = 2

pub data Cost { grain: Size = 0, labor: Size = 0 }

pub fn Cost.plus(self, other: Cost) -> Cost {
  Cost { grain: @grain + other.grain, labor: @labor + other.labor }
}

pub table labor_to_build(work: Work) -> Size {
  :chute(_) => chute_labor
  :bank     => bank_labor
}

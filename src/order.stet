// What a village can do to the mountain.
import ./grid { Plot }

pub type Order = claim(Plot)

pub data Cost { grain: Size = 0 }

pub fn Cost.plus(self, other: Cost) -> Cost { Cost { grain: @grain + other.grain } }

// The mountain as it stands between two descents.
import server/store
import ./grid { Direction, Plot }
import ./refusal { Refusal }
import ./village { Name }

pub const rock_rows = 4  // Nothing grows this high, which leaves room to steer above every field.
pub const grain_per_field_held = 5

// The village that holds each field.
pub type Fields = Map<Plot, Name>

pub type Mountain { pub readonly fields: Fields = Map() }

pub Mountain is store.Row

pub fn Mountain.new() -> Mountain { Mountain {} }

// ## Fields

pub fn Mountain.fields_of(self, name: Name) -> List<Plot> {
  @fields.filter_map((plot, owner) => if owner == name { plot } else { none })
}

// A village's first field is free, and each costs more than the last.
pub fn Mountain.field_price(self, name: Name, plot: Plot) -> Size {
  price = grain_per_field_held * @fields_of(name).size
  adjoins =
    Direction.all.any(side => plot.neighbor(side) is some(next) and @fields.get(next) == name)
  if adjoins { price } else { 2 * price }
}

pub fn Mountain.grant_field(edit self, name: Name, plot: Plot) {
  if plot.row < rock_rows { fail Refusal.bare_rock(plot) }
  @fields[plot] = name
}

// The mountain as it stands between two descents.
import server/store
import ./die { Die }
import ./grid { Column, Direction, Plot }
import ./ground { Work, Works }
import ./harvest { Descent, Fields }
import ./refusal { Refusal }
import ./route
import ./steering
import ./village { Name }

pub const rock_rows = 4  // Nothing grows this high, which leaves room to steer above every field.
pub const grain_per_field_held = 5

// The entry moves this many columns each time, so that every column gets its turn.
const entry_stride = 5
const first_entry_column = 5

pub type Mountain {
  pub readonly fields: Fields = Map(),
  pub readonly works: Works = Map(),
  pub readonly die: Die = Die.new(),
  pub readonly descents: Size = 0,
}
  // Only a descent moves the die or its entry column.
  claim every method except [descend] { @die == old @die and @descents == old @descents }

pub Mountain is store.Row

pub fn Mountain.new() -> Mountain { Mountain {} }

pub fn Mountain.clear(edit self) {
  @fields = Map()
  @works = Map()
}

pub fn Mountain.is_clear(self) -> Bool { @fields.is_empty() and @works.is_empty() }

// ## Fields

pub spec fn Mountain.field_count(self, name: Name) -> Int {
  @fields.entry_list().count(field => field.value == name)
}

pub fn Mountain.fields_of(self, name: Name) -> List<Plot> {
  claim result.size == @field_count(name)

  @fields.filter_map((plot, owner) => if owner == name { plot } else { none })
}

// A village's first field is free, and each costs more than the last.
pub fn Mountain.field_price(self, name: Name, plot: Plot) -> Size {
  price = grain_per_field_held * @fields_of(name).size
  adjoins =
    Direction.all.any(side => plot.neighbor(side) is some(next) and @fields.get(next) == name)
  if adjoins { price } else { 2 * price }
}

pub fn Mountain.grant_field(edit self, name: Name, plot: Plot) {
  if plot.row < rock_rows { fail Refusal.bare_rock(plot) }
  @fields[plot] = name
}

// ## Works

pub fn Mountain.build(edit self, name: Name, plot: Plot, work: Work) {
  if work is :chute(direction) {
    if plot.row == grid.valley_row { fail Refusal.chute_in_valley(plot) }
    if plot.neighbor(direction) is none { fail Refusal.chute_off_map(plot, direction) }
  }

  @check_may_work(name, plot)
  if work is :bank and plot == Plot { column: @entry_column(), row: 0 } {
    fail Refusal.bank_at_entry(plot)
  }

  if @works.has(plot) { fail Refusal.already_built(plot) }
  @works[plot] = work
}

pub fn Mountain.level(edit self, name: Name, plot: Plot) {
  @check_may_work(name, plot)
  if @works.swap_remove(plot) is none { fail Refusal.nothing_built(plot) }
}

fn Mountain.check_may_work(self, name: Name, plot: Plot) {
  if @fields.get(plot) is some(owner) and owner != name { fail Refusal.held(plot, owner) }
}

// ## Descents

// The next descent enters on the top plot of this column.
pub fn Mountain.entry_column(self) -> Column {
  // It's column F at first, and five columns further east each time, wrapping around.
  claim result == (5 + 5 * @descents) % 13

  (first_entry_column + @descents * entry_stride) % grid.column_count
}

// All the rules of a descent, and the mountain that it leaves.
pub spec fn is_descent(before: Mountain, descent: Descent, after: Mountain) -> Bool {
  tips = descent.landings.map(landing => landing.tip)
  rolls_and_pays(before, descent, after)
    and route.crushes_what_it_meets(tips, before.works, after.works)
    and identical(after.fields, before.fields)
}

// The rules that hold even of a descent after which the mountain is cleared.
pub spec fn rolls_and_pays(before: Mountain, descent: Descent, after: Mountain) -> Bool {
  tips = descent.landings.map(landing => landing.tip)
  steering.is_route(tips, before.works, before.entry_column())
    and harvest.rolls_from(before.die, descent.landings)
    and descent.landings.last()?.die == after.die
    and harvest.pays_first_touches(before.fields, descent.landings)
    and harvest.pays_no_field_twice(descent.landings)
    and after.descents == before.descents + 1
    and descent.number == after.descents
}

// Rolls the die to the valley, and carries it back to the ridge just as it lies.
pub fn Mountain.descend(edit self) -> Descent uses nothing {
  claim is_descent(old self, result, self)

  entry_column = @entry_column()
  landings = harvest.reap(@die, route.tumble(edit @works, entry_column), @fields)
  @die = landings.last()?.die else panic("the die always lands")
  @descents += 1
  Descent { number: @descents, landings }
}

// The lookout runs the real descent on a copy, so the two can't differ.
pub fn Mountain.forecast(self) -> Descent {
  spec tips = result.landings.map(landing => landing.tip)

  claim steering.is_route(tips, @works, @entry_column())
    and harvest.rolls_from(@die, result.landings)

  var imagined = copy self
  imagined.descend()
}

// Returns what the next descent will leave, in a season whose last descent has that number.
pub fn Mountain.after_descent(self, last: Size?) -> Mountain {
  claim result.descents == @descents + 1 and result.die == @forecast().landings.last()?.die
  claim if @is_clear() or last == result.descents { result.is_clear() }

  var imagined = copy self
  descent = imagined.descend()
  if last == descent.number { imagined.clear() }
  imagined
}

// Between two descents, only a change to the works can change the path or the faces in a forecast.
pub proof fn forecast_holds(earlier: Mountain, later: Mountain) {
  require later.descents == earlier.descents, later.die == earlier.die, later.works == earlier.works
  require earlier.forecast() returns _, later.forecast() returns _

  spec first = earlier.forecast().landings
  spec second = later.forecast().landings
  claim first.size == second.size and every i, landing in first {
    landing.tip.onto == second[i].tip.onto and landing.die == second[i].die
  }

  prove SpecMap.of(earlier.works) == SpecMap.of(later.works)
  steering.there_is_only_one_route(
    earlier.works,
    later.works,
    earlier.entry_column(),
    first.map(landing => landing.tip),
    second.map(landing => landing.tip),
  )
}

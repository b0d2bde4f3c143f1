import ./fixtures { give, let_die_roll, longest_season, orders_in, two_villages }

// ## Villages

// They're founded in reverse order, from "z" to "a", and "aa" comes last.
fn twenty_seven_villages() -> State {
  var state = State.new()
  for name in "z y x w v u t s r q p o n m l k j i h g f e d c b a aa".words() {
    state.found(Name.of(name) else panic("that isn't a name"), "hash")
  }

  state
}

// Returns each line's rank and name.
fn ranks(state: State, viewer: Name?) -> Text {
  ranking(state, viewer).lines().map(line => line.cut(':').0).join(" ")
}

test "the ranking has the first 20 and the viewer's own, and ties go by name" {
  var state = twenty_seven_villages()
  _ = give(edit state, "y", "claim F8")
  _ = give(edit state, "x", "claim F5")
  let_die_roll(edit state)

  leaders = "1. y 2. x 3. a 4. aa 5. b 6. c 7. d 8. e 9. f 10. g "
    + "11. h 12. i 13. j 14. k 15. l 16. m 17. n 18. o 19. p 20. q"
  expect ranks(state, none) == leaders
  expect ranks(state, "q") == leaders
  expect ranks(state, "r") == "{leaders} 21. r"
  expect ranks(state, "z") == "{leaders} 27. z"
}

test "the ranking goes by all that was harvested this season, and not by what's left" {
  var state = two_villages()
  _ = give(edit state, "ash", "claim F5")
  _ = give(edit state, "elm", "claim F8")
  let_die_roll(edit state)
  _ = give(edit state, "elm", "claim F9")
  expect ranking(state, none) == "1. elm: 6 harvested, 2 fields\n2. ash: 2 harvested, 1 field"

  for _ in 1..100 { let_die_roll(edit state) }
  expect ranks(state, none) == "1. ash 2. elm"
}

test "the ranking says which villages are deserted" {
  var state = two_villages()
  for _ in 0..1_000 { let_die_roll(edit state) }
  _ = give(edit state, "elm", "bank A2")
  expect ranking(state, none)
    == "1. ash: 0 harvested, 0 fields, deserted\n2. elm: 0 harvested, 0 fields"
}

test "the ranking shows wins between the fields and desertion" {
  var state = two_villages()
  for line in ["claim F8", "claim L6"] {
    _ = give(edit state, "elm", line)
    let_die_roll(edit state, 1)
  }

  for _ in 0..1_000 { let_die_roll(edit state, 1) }
  expect ranking(state, none).lines()[1] == "2. elm: 0 harvested, 0 fields, 2 wins, deserted"
}

expect ranking(State.new(), none) == "Nobody has founded a village yet."

// ## Orders

expect receipt(orders_in("claim F5"), Cost {}) == "You claimed F5, for free."
expect receipt(orders_in("claim F6"), Cost { grain: 5 }) == "You claimed F6, for 5 grain."

expect receipt(orders_in("claim F6, level F6, bank F7"), Cost { grain: 5, labor: 3 })
  == "You claimed F6, leveled F6, banked F7, for 5 grain and 3 labor."

// ## Descents

test "where the die lands twice, the forecast's map shows the face that pays" {
  var state = two_villages()
  _ = give(edit state, "ash", "claim F5, dig F6 w, dig E6 n, dig E5 e")
  touches = state.mountain.forecast().landings.filter(landing => landing.tip.onto.label() == "F5")
  expect touches.map(landing => landing.die.bottom) == [2, 1]

  shown = forecast(state, "ash", Moment.epoch())
  expect shown.contains("\n 5 |  .    .    .    .   @2>  @2*   . ")
  expect shown.contains("\nHarvest: ash 2 (F5 2).")

  let_die_roll(edit state)
  expect state.village("ash").grain == 2
}

test "the forecast names the entry column, and the faces that the last descent left" {
  var state = State.new()
  let_die_roll(edit state)
  die = Mountain.new().forecast().landings.last()?.die else panic("the die always lands")
  expect die != Mountain.new().die
  expect forecast(state, none, Moment.epoch()).lines()[0]
    == "Descent 2 starts above column K, with {die.bottom} down, {die.south} to the south and "
      + "{die.east} to the east."
}

test "a later forecast marks the fields that are deserted today, and not those that will be" {
  var state = two_villages()
  _ = give(edit state, "ash", "claim A5")
  for _ in 0..999 { let_die_roll(edit state, longest_season) }
  expect later_forecast(state, 2, none, Moment.epoch()).contains("\n 5 |  .a ")

  let_die_roll(edit state, longest_season)
  expect later_forecast(state, 1, none, Moment.epoch()).contains("\n 5 |  .? ")
}

test "the countdown rounds up to a whole second" {
  var state = State.new()
  start = Moment.epoch()
  expect countdown(state, start) == "The first descent hasn't been called yet."

  state.keep_time(start, 3m, 100)
  expect countdown(state, start) == "The die rolls in 3:00."
  expect countdown(state, start + 3m - 1ms) == "The die rolls in 0:01."
  expect countdown(state, start + 3m) == "The die is about to roll."
}

// ## Seasons

test "a season's length isn't announced until it's set" {
  var state = State.new()
  expect descents_left(state) == "Season 1's length hasn't been set yet."

  state.keep_time(Moment.epoch(), 3m, 10_000)
  expect descents_left(state) == "Season 1 has 10000 descents left."
}

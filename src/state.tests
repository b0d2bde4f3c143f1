import random
import ./chart
import ./fixtures { give, let_die_roll, longest_season, numbered_name, two_villages }
import ./village { Placing }

// ## Fields

test "a first field is free, and a second takes grain" {
  var state = two_villages()
  expect give(edit state, "ash", "claim F5").grain == 0
  expect give(edit state, "ash", "claim F6") fails :short_of_grain(5)
  expect give(edit state, "ash", "claim G6") fails :short_of_grain(10)
}

test "rock, and a field that's held, can't be claimed" {
  var state = two_villages()
  _ = give(edit state, "ash", "claim F5")
  expect give(edit state, "elm", "claim F4") fails :bare_rock(_)
  expect give(edit state, each("ash", "elm"), "claim F5") fails :held(_, "ash")
}

test "grain buys a field, and the score stays" {
  var state = two_villages()
  _ = give(edit state, "ash", "claim F8")
  let_die_roll(edit state)
  expect give(edit state, "ash", "claim F9").grain == 5
  expect (state.village("ash").grain, state.village("ash").harvested) == (1, 6)
  expect give(edit state, "ash", "claim F10") fails :short_of_grain(9)
}

test "a field can be taken after 1,000 descents without an order, unless its village comes back" {
  var state = two_villages()
  _ = give(edit state, "ash", "claim A5")
  for _ in 0..999 { let_die_roll(edit state, longest_season) }
  expect give(edit state, "elm", "claim A5") fails :held(_, "ash")

  let_die_roll(edit state, longest_season)
  expect chart.relief(state, "elm").contains(" 5 | 50? ")
  if each(true, false) {
    _ = give(edit state, "ash", "bank A2")
    expect give(edit state, "elm", "claim A5") fails :held(_, "ash")
  } else {
    _ = give(edit state, "elm", "claim A5")
    expect state.mountain.fields.values() == ["elm"]
  }
}

// ## Works

test "labor runs out, and each descent restores it without saving any up" {
  var state = two_villages()
  expect give(edit state, "ash", "dig A5 e, dig A6 e, level A5, bank A7").labor == 7
  expect give(edit state, "ash", "dig A8 e") fails :short_of_labor(1)
  expect give(edit state, "elm", "dig A8 e").labor == 2

  let_die_roll(edit state)
  expect give(edit state, "ash", "dig B5 e, dig B6 e, dig B7 e, dig B8 e").labor == 8
  expect give(edit state, "ash", "bank B9") fails :short_of_labor(1)
}

test "anyone may work open ground, but only its village may work a field" {
  var state = two_villages()
  _ = give(edit state, "ash", "claim F8, dig F8 e, bank F9")
  expect give(edit state, "elm", each("level F8", "bank F8", "dig F8 w")) fails :held(_, "ash")
  expect give(edit state, "elm", "dig F9 w") fails :already_built(_)
  expect give(edit state, "elm", "level F10") fails :nothing_built(_)
  expect give(edit state, "elm", "level F9, dig F9 w").labor == 4
}

test "a chute brings the die to a field once, and takes it from a rival's" {
  var state = two_villages()
  _ = give(edit state, "ash", "claim F8")
  _ = give(edit state, "elm", "claim E5, dig F4 w")
  let_die_roll(edit state)
  expect (state.village("ash").grain, state.village("elm").grain) == (0, 2)
  expect state.mountain.works.is_empty()
}

// ## Descents

// Has the timekeeper come at that time, even if no descent is due, and counts the descents so far.
fn State.keep_time_at(edit self, since_start: Duration) -> Size {
  @keep_time(Moment.epoch() + since_start, 3m, 100)
  @mountain.descents
}

test "the die rolls once when it's due, however late the timekeeper is" {
  var state = State.new()
  expect state.keep_time_at(0s) == 0
  expect state.keep_time_at(179s) == 0
  expect state.keep_time_at(3m) == 1
  expect state.keep_time_at(3m) == 1
  expect state.keep_time_at(24h) == 2
  expect state.keep_time_at(24h + 1s) == 2
}

test "a clock that's set back delays the die by one interval at most" {
  var state = State.new()
  expect state.keep_time_at(24h) == 0
  expect state.keep_time_at(0s) == 0
  expect state.keep_time_at(3m) == 1
}

// Its villages have tried to put fields and works on random plots.
fn crowded_game(edit rng: random.Rng, length: season.Length) -> State {
  var state = State.new()
  for _ in 0..=rng.below(13) { let_die_roll(edit state, length) }
  for number in 0..rng.below(30) {
    name = numbered_name(number)
    state.found(name, "hash")
    for form in ["claim _", "bank _", "bank _", "dig _ e", "dig _ w", "dig _ n"] {
      plot = Plot { column: rng.below(13), row: rng.below(16) }
      _ = give(edit state, name, form.replace("_", plot.label())) catch _ { continue }
    }
  }

  state
}

test "the mountain that the lookout foresees is the one that time brings, in any season" (
  seed: u32,
) {
  var rng = random.new(seed)
  today = crowded_game(edit rng, each(1, 5, 14, 100))
  var later = copy today
  for count in 1..=12 {
    let_die_roll(edit later, 1 + rng.below(5))
    expect today.foresee_mountain(count) == later.mountain
  }
}

test "until the season's length is set, the lookout sees ahead only over clear land" {
  var state = two_villages()
  expect state.foresee_mountain(12).descents == 12
  _ = give(edit state, "ash", each("claim L6", "bank A9"))
  expect state.foresee_mountain(1) fails :season_not_set
}

// ## Seasons

test "the count toward desertion carries on through seasons" {
  var state = two_villages()
  _ = give(edit state, "ash", "claim F8")
  for _ in 0..999 { let_die_roll(edit state, 7) }
  expect not state.is_deserted("ash")

  let_die_roll(edit state, 7)
  expect state.is_deserted("ash")
}

test "a descent that's overdue in a game from before seasons is the first of season 1" {
  var state = two_villages()
  _ = give(edit state, "ash", "claim F8")

  // This skips the timekeeper, who would set a season's length, as the older server never did.
  _ = state.descend()
  state.next_descent_at = Moment.epoch()

  state.keep_time(Moment.epoch() + 24h, 3m, 1)
  expect state.outcomes == [Outcome { season: 1, winners: ["ash"], harvest: 6 }]
  expect state.season == Season { number: 2, last_descent: 3 }
}

// Ends a season in which villages harvested these amounts, and checks it the slow way.
fn check_season(harvests: [u8]) {
  var state = State.new()
  for number, harvest in reverse harvests {
    var village = Village("hash", 0)
    for _ in 0..harvest { village.gather(1) }
    state.villages.insert(numbered_name(number), village)
  }

  let_die_roll(edit state, 1)
  var winners = List<Name>(), places = Map<u8, Int>()
  for number, harvest in harvests {
    place = places.get_or_insert_by(harvest, () => 1 + harvests.count(other => other > harvest))
    has_won = harvest > 0 and place == 1
    if has_won { winners.push(numbered_name(number)) }

    village = state.village(numbered_name(number))
    expect village.grain == 0 and village.season_harvest() == 0 and village.harvested == harvest
    expect village.wins == Int(has_won)
    expect village.placing == if harvest > 0 { Placing { season: 1, harvest, place } } else { none }
  }

  best = harvests.max() else 0
  expect state.outcomes.first()
    == if best > 0 { Outcome { season: 1, winners, harvest: best } } else { none }
}

test "winners and places follow from the harvests, whatever the ties" (harvests: List<u8>) {
  check_season(harvests)
  check_season(harvests.map(harvest => harvest % 4))
}

test "a season ends for 10,000 villages, even if all of them tie" {
  check_season(List.filled_by(10_000, number => u8(number * 37 % 101)))
  check_season(List.filled(10_000, u8(3)))
}

// ## Events

test "only the latest events are kept" {
  var state = State.new()
  for _ in 0..150 { let_die_roll(edit state) }

  for number in 0..=150 {
    expect (state.event(number) is not none) == (50 <= number < 150)
  }

  expect state.event(149) is some(:descended(descent)) and descent.number == 150
}

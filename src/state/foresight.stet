// How the lookout sees later descents, and why it's right.
part of state

// Returns the mountain as it will stand after that many more descents, if nobody gives an order.
pub fn State.foresee_mountain(self, count: Size) -> Mountain {
  claim fails == (@season.last_descent is none and not @mountain.is_clear())
  claim if succeeds { identical(result, @foreseen(count)) }

  if @season.last_descent is none and not @mountain.is_clear() { fail Refusal.season_not_set }

  // Once the land is clear it stays so, and it doesn't matter when later seasons end.
  var imagined = copy @mountain
  for done in 0..count {
    invariant identical(imagined, @foreseen(done))

    imagined = imagined.after_descent(@season.last_descent)
  }

  imagined
}

// ## The proof, which the server never runs

spec fn State.foreseen(self, count: Int) -> Mountain {
  if count <= 0 { @mountain } else { @foreseen(count - 1).after_descent(@season.last_descent) }
}

// If nobody gives an order, the timekeeper's descents leave the mountain just as the lookout
// foresaw it, however many seasons end on the way.
pub fn foresight_holds(
  today: State,
  count: Size,
  interval: Duration,
  length: season.Length,
) -> ProofOnly<Bool> {
  require today.season.last_descent is some(last) and last > today.mountain.descents
  claim if succeeds { result }

  var later = copy today
  for done in 0..count {
    invariant identical(later.mountain, today.foreseen(done))
    invariant today.season.last_descent is some(last)
      and if later.mountain.descents < last {
        later.season.last_descent == last
      } else {
        later.mountain.is_clear()
      }

    spec before = later
    due = later.next_descent_at else panic("the timekeeper has been")

    // allow(lost-edit): only the claim looks at this game.
    later.keep_time(due, interval, length)
    prove identical(later.mountain, before.mountain.after_descent(today.season.last_descent)) by {
      clear_land_ignores_seasons(
        before.mountain, before.season.last_descent, today.season.last_descent,
      )
    }
  }

  foreseen = today.foresee_mountain(count)
  proof_only(identical(later.mountain, foreseen))
}

proof fn clear_land_ignores_seasons(land: Mountain, one_end: Size?, other_end: Size?) {
  claim if land.is_clear()
      and land.after_descent(one_end) returns _
      and land.after_descent(other_end) returns _ {
    identical(land.after_descent(one_end), land.after_descent(other_end))
  }

  maps_go_by_entries()
}

// Scores a season, and ends it.
part of state

const outcomes_kept = 10

// Returns every village's score for this season, in order of name.
pub fn State.scores(self) -> List<Score> {
  claim every score in result { @villages.get(score.name)?.season_harvest() == score.harvest }
  claim every name: Name {
    if @villages.has(name) {
      any score in result { score.name == name }
    }
  }

  @villages.all().map(row => Score { name: row.key(), harvest: row.value().season_harvest() })
}

fn State.end_season(edit self, next_length: season.Length) -> Outcome {
  claim is_settled(old self, [], result, self)

  scores = @scores()
  outcome = @season.outcome(scores)
  if not outcome.winners.is_empty() {
    @outcomes.insert(0, outcome)
    @outcomes.truncate(outcomes_kept)
  }

  harvests = scores.map(score => score.harvest).sorted()
  entrants = @villages.all().to_map()
  for name, was in entrants {
    invariant every other: Name {
      if (old @villages).get(other) is some(before) and not _rest.has(other) {
        has_finished(
          before,
          @villages.get(other),
          @season.number,
          before.season_harvest(),
          outcome.winners.has(other),
        )
      } else {
        @villages.get(other) == (old @villages).get(other)
      }
    }

    harvest = was.season_harvest()
    place = season.place(harvest, harvests)
    prove scores.has(Score { name, harvest })
    prove harvest <= outcome.harvest
    prove every other in harvests { other <= outcome.harvest }
    prove if outcome.harvest > 0 { harvests.has(outcome.harvest) }
    prove outcome.winners.has(name) == (harvest > 0 and place == 1)

    var village = was
    village.end_season(@season.number, place)

    // Most villages of a large game have harvested nothing, and needn't be saved again.
    if village != was { @villages.put(name, village) }
  }

  @mountain.clear()
  @season = Season { number: @season.number + 1, last_descent: @mountain.descents + next_length }
  outcome
}

// Scores a season, and ends it.
part of state

const outcomes_kept = 10

// Returns every village's score for this season, in order of name.
pub fn State.scores(self) -> List<Score> {
  claim are_scores_of(self, result)

  @villages.all().map(row => Score { name: row.key(), harvest: row.value().season_harvest() })
}

fn State.end_season(edit self, next_length: season.Length) -> Outcome {
  claim is_settled(old self, [], result, self)

  scores = @scores()
  outcome = @season.outcome(scores)
  @record_outcome(outcome)
  @place_villages(scores)
  @mountain.clear()
  @season = Season { number: @season.number + 1, last_descent: @mountain.descents + next_length }
  outcome
}

fn State.record_outcome(edit self, outcome: Outcome) {
  if outcome.winners.is_empty() { return }
  @outcomes.insert(0, outcome)
  @outcomes.truncate(outcomes_kept)
}

// Gives each village its place and any win, and takes away its grain and its score.
fn State.place_villages(edit self, scores: [Score]) {
  proved require are_scores_of(self, scores)
  spec outcome = (old @season).outcome(scores)
  claim every name: Name { is_placed(old self, self, name, outcome) }

  harvests = scores.map(score => score.harvest).sorted()
  entrants = @villages.all().to_map()
  for name, was in entrants {
    invariant every other: Name {
      if _rest.has(other) {
        @villages.get(other) == (old @villages).get(other)
      } else {
        is_placed(old self, self, other, outcome)
      }
    }

    harvest = was.season_harvest()
    proof season.only_winners_come_first(@season, scores, Score { name, harvest })

    var village = was
    village.end_season(@season.number, season.place(harvest, harvests))

    // Most villages of a large game have harvested nothing, and needn't be saved again.
    if village != was { @villages.put(name, village) }
  }
}

// The game is played in seasons, each of which lasts a set number of descents.
import server/store
import ./village { Name }

pub type Length = Int where 1 <= it <= 10_000, "has to be from 1 to 10000"

pub data Season {
  number: Size = 1,
  last_descent: Size? = none,  // This is none until a server that has seasons first opens the game.
}

pub Season is store.Row

// What a village has harvested in one season.
pub data Score { name: Name, harvest: Int }

// How a season ended. Each of its winners had that harvest.
pub data Outcome { season: Size, winners: List<Name>, harvest: Int }

pub Outcome is store.Row

// The winners are in the same order as their scores.
pub fn Season.outcome(self, scores: [Score]) -> Outcome {
  claim every score in scores { score.harvest <= result.harvest }
  claim result.winners.is_empty() == (result.harvest <= 0)
  claim every name: Name {
    result.winners.has(name)
      == (result.harvest > 0 and scores.has(Score { name, harvest: result.harvest }))
  }

  best = scores.max_by(score => score.harvest)?.harvest else 0
  leaders = scores.filter(score => score.harvest == best and best > 0)
  Outcome { season: @number, winners: leaders.map(score => score.name), harvest: best }
}

// `harvests` has every village's.
pub fn place(harvest: Int, harvests: [Int]) -> Int {
  proved require harvests.is_sorted()
  claim result == 1 + harvests.count(other => other > harvest)

  1 + harvests.size - harvests.partition_point(other => other <= harvest)
}

// The winners and the places are worked out separately, and this shows that they agree.
pub proof fn only_winners_come_first(season: Season, scores: [Score], score: Score) {
  require scores.has(score)
  require every other in scores {
    if other.name == score.name { other == score }
  }

  spec outcome = season.outcome(scores)
  spec harvests = scores.map(each => each.harvest).sorted()
  claim outcome.winners.has(score.name)
    == (score.harvest > 0 and place(score.harvest, harvests) == 1)

  // Nobody harvested more than the winners, so nobody is placed ahead of them.
  prove every other in harvests { other <= outcome.harvest }
}

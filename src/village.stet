// One player's village.
import server/store
import ./die { Face }
import ./order { Cost }
import ./refusal { Refusal }

pub const max_name_size = 16
pub const labor_per_descent = 8

// Without this, players who have left would hold the land for good.
pub const descents_until_deserted = 1_000

pub type Labor = Int where 0 <= it <= labor_per_descent

// Everyone sees a name, so it holds nothing that could pass for other output.
pub type Name = Text where 1 <= it.size <= max_name_size and it.bytes.all(byte => byte is 'a'..='z')

// How a village did in a season that has ended.
pub data Placing { season: Size, harvest: Int, place: Int }

pub type Village {
  password_hash: Text,
  pub readonly grain: Size = 0,
  pub readonly harvested: Size = 0,  // This is for all seasons, whatever it has spent.
  harvested_earlier: Size = 0,       // The part of that from seasons that have ended.
  pub readonly wins: Size = 0,
  pub readonly placing: Placing? = none,  // This is for the latest in which it harvested.
  last_worked: Size,                      // The number of descents before its latest order.
  labor_left: Labor = labor_per_descent,  // What it had after that order.
}

pub Village is store.Row

pub fn Village.new(password_hash: Str, descents: Size) -> Village {
  claim result.is_new(descents) and result.login_hash() == password_hash

  Village { password_hash, last_worked: descents }
}

pub spec fn Village.is_new(self, descents: Size) -> Bool {
  @grain == 0
    and @harvested == 0
    and @season_harvest() == 0
    and @wins == 0
    and @placing is none
    and @labor(descents) == 8
    and @has_just_worked(descents)
}

// It has 8 labor after any later descent, and its fields are safe for a thousand of them.
spec fn Village.has_just_worked(self, descents: Size) -> Bool {
  every later: Size {
    (later <= descents or @labor(later) == 8) and @is_deserted(later) == (later >= descents + 1_000)
  }
}

// Other modules can get the hash only this way, so that a claim in main.stet can say who does.
pub fn Village.login_hash(self) -> Text { @password_hash }

// `descents` is how many there have been. Each one restores every village's labor, without a write.
pub fn Village.labor(self, descents: Size) -> Labor {
  if descents == @last_worked { @labor_left } else { labor_per_descent }
}

pub fn Village.is_deserted(self, descents: Size) -> Bool {
  descents - @last_worked >= descents_until_deserted
}

// This is its score.
pub fn Village.season_harvest(self) -> Int { @harvested - @harvested_earlier }

pub fn Village.pay(edit self, cost: Cost, descents: Size) {
  // A village can spend all that it has, and no more.
  claim succeeds == (cost.grain <= old @grain and cost.labor <= old @labor(descents))
  claim if succeeds { has_paid(old self, self, cost, descents) }

  labor = @labor(descents)
  if cost.grain > @grain { fail Refusal.short_of_grain(cost.grain - @grain) }
  if cost.labor > labor { fail Refusal.short_of_labor(cost.labor - labor) }
  @grain -= cost.grain
  @labor_left = labor - cost.labor
  @last_worked = descents
}

pub spec fn has_paid(before: Village, after: Village, cost: Cost, descents: Size) -> Bool {
  after.grain == before.grain - cost.grain
    and after.labor(descents) == before.labor(descents) - cost.labor
    and has_same_record(before, after)
    and after.password_hash == before.password_hash
    and after.has_just_worked(descents)
}

pub spec fn has_same_record(before: Village, after: Village) -> Bool {
  after.harvested == before.harvested
    and after.harvested_earlier == before.harvested_earlier
    and after.wins == before.wins
    and after.placing == before.placing
}

pub fn Village.gather(edit self, face: Face) {
  @grain += face
  @harvested += face
}

// Its grain and its score went up by that much, and nothing else about it changed.
pub spec fn has_gained(before: Village, after: Village?, grain: Int) -> Bool {
  after is some(now)
    and now.grain == before.grain + grain
    and now.harvested == before.harvested + grain
    and now == Village { ..before, grain: now.grain, harvested: now.harvested }
}

// The season's last descent has already restored its labor.
pub fn Village.end_season(edit self, season: Size, place: Int) {
  harvest = @season_harvest()
  if harvest > 0 {
    @placing = Placing { season, harvest, place }
    if place == 1 { @wins += 1 }
  }

  @grain = 0
  @harvested_earlier = @harvested
}

// It finished that season with that harvest, and has nothing of it left but the record.
pub spec fn has_finished(
  before: Village,
  after: Village?,
  season: Int,
  harvest: Int,
  has_won: Bool,
) -> Bool {
  now = after else return false
  is_placed = if harvest > 0 {
    now.placing is some(placing)
      and placing.season == season
      and placing.harvest == harvest
      and (placing.place == 1) == has_won
  } else {
    now.placing == before.placing
  }

  is_placed
    and now.wins == before.wins + Int(has_won)
    and now.grain == 0
    and now.harvested == before.harvested_earlier + harvest
    and now.harvested_earlier == now.harvested
    and now.password_hash == before.password_hash
    and now.last_worked == before.last_worked
    and now.labor_left == before.labor_left
}

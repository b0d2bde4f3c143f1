// What the game tells a player about itself.
import ./grid
import ./mountain { grain_per_field_held, rock_rows }
import ./order { bank_labor, chute_labor, leveling_labor }
import ./protocol { max_lead }
import ./route { first_momentum, max_momentum }
import ./village { descents_until_deserted, labor_per_descent }

pub const commands = """
  found NAME PASSWORD   start a village (the password travels unencrypted)
  login NAME PASSWORD   come back to it
  map                   the mountain, with its heights
  forecast              the die's next path, with its faces and harvests
  forecast +2           a later one, up to +{max_lead}. A season's end clears the land
  claim F9              take a field. Your first is free
  dig F5 east           dig a chute, which sends the die that way ({chute_labor} labor)
  bank F6               raise a bank, which turns the die aside ({bank_labor} labor)
  level F5              remove a chute or a bank ({leveling_labor} labor)
  dig F5 e, bank H6     give several orders at once, for all or none
  try dig F5 e          see the forecast that orders would give, at no cost
  status                what you have, when the die rolls and the season ends
  villages              who has harvested most this season, and so would win it
  seasons               who won the latest seasons. Each began on clear land
  rules                 how the die rolls, what land costs and how a season ends
  help, quit
  """

pub const rules = """
  THE DIE enters row 1 through a different column each time, and tips from plot
  to plot until it reaches the valley, in the south. It's carried back up just
  as it lies. Opposite sides add up to seven.

  A FIELD yields as much grain as the face pressed into it, the first time that
  the die lands there in a descent. If the wrong face is coming, turn the die
  sooner or later, or add a detour.

  THE DIE TIPS toward the neighbor with the greatest drop. Half of its momentum,
  rounded down, counts for going straight on and against going back. Ties go
  south, west, east and then north.

  MOMENTUM starts at {first_momentum}. Each tip adds its drop and takes 1, up to a limit of {max_momentum}.
  The die can't make a tip that would take its momentum below 0.

  A CHUTE sends the die its way, if it can make that tip. A BANK in the die's
  way is smashed, and turns it to the best plot with no bank. If there's none,
  the die goes through. It crushes whatever it lands on.

  WHERE THE DIE ENTERS next, you can't raise a bank. A bank that already stands
  there is crushed without turning it.

  A CHUTE MUST LEAD SOMEWHERE. You can't dig one in row {grid.row_count}, where the die stops,
  or one that points off the mountain.

  LABOR returns to {labor_per_descent} after each descent. Build or level anywhere but on another
  village's field. The forecast holds until someone does.

  LAND below row {rock_rows} can be claimed, for {grain_per_field_held} grain for each field that you hold, or
  twice that if it isn't beside one. A village that gives no order for {descents_until_deserted}
  descents is deserted until its next, and others may claim its fields.

  A SEASON lasts a set number of descents. Once the last has paid, whoever
  harvested most in the season wins it, however much they spent. Villages that
  tie each win. If nobody harvested, nobody wins.

  THE NEXT SEASON begins in that instant. All fields, works and grain are gone,
  everyone has {labor_per_descent} labor, and a first field is free again. Villages keep their
  wins and their harvests in all. The die and the count toward desertion go on.
  """

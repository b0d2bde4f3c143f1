// What the game tells a player about itself.
import ./order { bank_labor, chute_labor, leveling_labor }

pub const commands = """
  found NAME PASSWORD   start a village (the password travels unencrypted)
  login NAME PASSWORD   come back to it
  map                   the mountain, with its heights
  forecast              the die's next path, with its faces and harvests
  claim F9              take a field. Your first is free
  dig F5 east           dig a chute, which sends the die that way ({chute_labor} labor)
  bank F6               raise a bank, which turns the die aside ({bank_labor} labor)
  level F5              remove a chute or a bank ({leveling_labor} labor)
  dig F5 e, bank H6     give several orders at once, for all or none
  try dig F5 e          see the forecast that orders would give, at no cost
  status                what you have, and when the die rolls
  villages              who has harvested most
  help, quit
  """

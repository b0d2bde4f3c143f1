// What the game tells a player about itself.

pub const commands = """
  found NAME PASSWORD   start a village (the password travels unencrypted)
  login NAME PASSWORD   come back to it
  map                   the mountain, with its heights
  forecast              the die's next path, with its faces and harvests
  claim F9              take a field. Your first is free
  status                what you have, and when the die rolls
  villages              who has harvested most
  help, quit
  """

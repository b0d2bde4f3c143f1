// What the game tells a player about itself.

pub const commands = """
  found NAME PASSWORD   start a village (the password travels unencrypted)
  login NAME PASSWORD   come back to it
  help, quit
  """

// Turns a player's line into a request. Case matters only in a password.
import ./refusal { Refusal }
import ./village { Name }

pub type Request =
  | found(name: Name, password: Text)
  | log_in(name: Name, password: Text)
  | help
  | quit

pub fn parse(line: [u8]) -> Request {
  text = line.utf8() else fail Refusal.unknown_command
  (verb, rest) = first_word(text)
  match verb {
    "found" => {
      (name, password) = parse_credentials(verb, rest)
      :found(name, password)
    }
    "login" => {
      (name, password) = parse_credentials(verb, rest)
      :log_in(name, password)
    }
    "help" => alone(verb, rest, :help)
    "quit" => alone(verb, rest, :quit)
    else => fail Refusal.unknown_command
  }
}

// Returns the first word in lower case, and what follows it.
fn first_word(text: Str) -> (Text, Text) {
  (word, rest) = text.trim().cut(' ')
  (word.lower_ascii(), (rest else "").trim())
}

// For a command that takes no arguments.
fn alone(verb: Str, rest: Str, take request: Request) -> Request {
  if not rest.is_empty() { fail Refusal.usage(verb) }
  request
}

fn parse_credentials(verb: Str, text: Str) -> (Name, Text) {
  (name, password) = first_word(text)
  if password.is_empty() { fail Refusal.usage("{verb} NAME PASSWORD") }
  (Name.of(name) else fail Refusal.bad_name, password)
}

// Turns a player's line into a request. Case matters only in a password.
import ./grid { Direction, Plot }
import ./order { Order }
import ./refusal { Refusal }
import ./village { Name }

pub const max_lead = 12  // With the coming descent, that covers every entry column.

// How many descents after the coming one the lookout is asked about.
pub type Lead = Int where 1 <= it <= max_lead

pub type Request =
  | found(name: Name, password: Text)
  | log_in(name: Name, password: Text)
  | give(List<Order>)
  | rehearse(List<Order>)
  | map
  | forecast
  | look_ahead(Lead)
  | status
  | villages
  | seasons
  | rules
  | help
  | quit

pub fn parse(line: [u8]) -> Request {
  text = line.utf8() else fail Refusal.unknown_command
  (verb, rest) = split_at_space(text)
  match verb {
    "found" => {
      (name, password) = parse_credentials(verb, rest)
      :found(name, password)
    }
    "login" => {
      (name, password) = parse_credentials(verb, rest)
      :log_in(name, password)
    }
    "try" if rest.is_empty() => fail Refusal.usage("try ORDER, ORDER")
    "try" => :rehearse(parse_orders(rest))
    "map" => alone(verb, rest, :map)
    "forecast" if rest.is_empty() => :forecast
    "forecast" => :look_ahead(
      parse_lead(rest) else fail Refusal.usage("forecast, or forecast +1 to +{max_lead}")
    )
    "status" => alone(verb, rest, :status)
    "villages" => alone(verb, rest, :villages)
    "seasons" => alone(verb, rest, :seasons)
    "rules" => alone(verb, rest, :rules)
    "help" => alone(verb, rest, :help)
    "quit" => alone(verb, rest, :quit)
    else => :give(parse_orders(text))
  }
}

// Says whether the line's first word is `found` or `login`, even if the rest can't be parsed.
//
// This takes in more than `parse` does, on purpose. There only a space ends the first word, so
// `login` followed by a tab is no command. But its player meant to leave their village, and their
// next order mustn't count for it. So here any white space ends the word, and any bytes may follow.
pub fn is_sign_in(line: [u8]) -> Bool {
  verb = line.words().first() else return false
  verb.equals_no_case_ascii("found") or verb.equals_no_case_ascii("login")
}

// Returns what's before the first space, in lower case, and what follows it.
fn split_at_space(text: Str) -> (Text, Text) {
  (word, rest) = text.trim().cut(' ')
  (word.lower_ascii(), (rest else "").trim())
}

// For a command that takes no arguments.
fn alone(verb: Str, rest: Str, take request: Request) -> Request {
  if not rest.is_empty() { fail Refusal.usage(verb) }
  request
}

fn parse_credentials(verb: Str, text: Str) -> (Name, Text) {
  (name, password) = split_at_space(text)
  if password.is_empty() { fail Refusal.usage("{verb} NAME PASSWORD") }
  (Name.of(name) else fail Refusal.bad_name, password)
}

fn parse_lead(text: Str) -> Lead? {
  digits = try text.strip_prefix("+")
  Lead.of(try digits.bytes.parse_digits(10))
}

fn parse_orders(text: Str) -> List<Order> {
  text.lower_ascii().split(',').map(part => parse_order(part))
}

fn parse_order(text: Str) -> Order {
  match text.words().list() {
    ["claim", plot] => :claim(parse_plot(plot))
    ["dig", plot, direction] => :build(parse_plot(plot), :chute(parse_direction(direction)))
    ["bank", plot] => :build(parse_plot(plot), :bank)
    ["level", plot] => :level(parse_plot(plot))
    ["dig", ..] => fail Refusal.usage("dig PLOT DIRECTION")
    [verb, ..] if verb is "claim" | "bank" | "level" => fail Refusal.usage("{verb} PLOT")
    else => fail Refusal.unknown_command
  }
}

fn parse_plot(label: Str) -> Plot { Plot.parse(label) else fail Refusal.bad_plot }

fn parse_direction(word: Str) -> Direction {
  Direction.all.first_where(direction => direction.name.starts_with(word))
    else fail Refusal.bad_direction
}

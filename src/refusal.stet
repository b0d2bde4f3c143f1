// Why a request was refused. A refused request changes nothing.
import ./grid { Direction, Plot }
import ./village { Name }

pub type Refusal =
  | unknown_command
  | unknown_first_command
  | usage(Text)
  | bad_name
  | bad_password(Text)
  | name_taken
  | too_many_villages
  | allowance_used
  | founding_too_fast
  | wrong_login
  | login_locked
  | not_signed_in
  | bad_plot
  | bad_direction
  | bare_rock(Plot)
  | held(plot: Plot, owner: Name)
  | short_of_grain(missing: Int)
  | short_of_labor(missing: Int)
  | bank_at_entry(Plot)
  | chute_in_valley(Plot)
  | chute_off_map(Plot, Direction)
  | already_built(Plot)
  | nothing_built(Plot)
  | season_not_set

pub fn Refusal.explanation(self) -> Text {
  match self {
    :unknown_command => "that isn't a command. Try: help"
    :unknown_first_command => "that isn't a command."
    :usage(form) => "write it like this: {form}"
    :bad_name => "a name is 1 to {village.max_name_size} letters, from a to z."
    :bad_password(reason) => "{reason}."
    :name_taken => "a village already has that name."
    :too_many_villages => "the mountain has no room for another village."
    :allowance_used => "your address has founded all the villages that it may in a day."
    :founding_too_fast => "too many of those have come from your address. Wait a little."
    :wrong_login => "that name and password don't match."
    :login_locked => "there have been too many tries at logging in. Wait a little."
    :not_signed_in => "you need a village first: found NAME PASSWORD, or login NAME PASSWORD"
    :bad_plot => "a plot is a column and a row, from A1 to M16."
    :bad_direction => "a direction is north, south, east or west. South is downhill."
    :bare_rock(plot) => "{plot.label()} is bare rock. Try further down."
    :held(plot, owner) => "{plot.label()} is a field of {owner}."
    :short_of_grain(missing) => "that takes {missing} more grain than you have."
    :short_of_labor(missing) =>
      "that takes {missing} more labor than you have. It returns after the descent."
    :bank_at_entry(plot) => "the die enters on {plot.label()}, so a bank there can't turn it."
    :chute_in_valley(plot) => "the die stops on {plot.label()}, so a chute there can't turn it."
    :chute_off_map(plot, direction) =>
      "a chute on {plot.label()} can't send the die {direction.name}, off the mountain."
    :already_built(plot) => "something is already built on {plot.label()}. Level it first."
    :nothing_built(plot) => "there's nothing to level on {plot.label()}."
    :season_not_set => "the lookout can't see that far until the season's length is set."
  }
}

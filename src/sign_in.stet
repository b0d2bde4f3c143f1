// Gives a village a password, and checks it when its player comes back.
import error
import net
import unicode
import server/account
import server/credentials
import server/rate
import server/rules
import server/saved_state
import server/slots
import ./refusal { Refusal }
import ./state { database, State }
import ./village { Name }

// This lets in a classroom that shares one address.
const tries = rate.Rate { name: "tries at founding", n: 60, per: 1h }

// How many villages one address may found in any 24 hours.
pub type Allowance = Int where 1 <= it <= 1_000, "has to be from 1 to 1000"

fn daily(allowance: Allowance) -> rate.Rate {
  rate.Rate { name: "foundings", n: allowance, per: 24h }
}

// Counts a founding once its save has ended, even if its task was stopped partway through.
unique type Charge { address: Text, allowance: Allowance }
  cleanup count_founding(address, allowance)

fn count_founding(address: Str, allowance: Allowance) {
  _ = rate.spend(daily(allowance), address, 1)
}

// `address` is the key that the client's limits are counted under.
pub fn found(address: Str, allowance: Allowance, name: Name, password: Str) {
  claim saved_state.Database.change.calls.size <= 1
  claim if succeeds {
    saved_state.Database.change returned _ and State.found returned _
  }

  // What's saved is that name and the library's hash of that password, within the address's limits.
  claim before State.found(_, founded, saved) {
    founded == name
      and account.check_and_hash(plaintext: password) returned saved
      and rate.spend(tries, address, 1) returned true
      and any rate.remaining(limit, key) returned left {
        limit.n == allowance and limit.per == 24h and key == address and left.n > 0
      }
  }

  // It's counted once it has been saved.
  claim after saved_state.Database.change returned _ {
    rate.spend(daily(allowance), address, 1) called
  }

  if not rate.spend(tries, address, 1) { fail Refusal.founding_too_fast }

  // An address founds one village at a time, so each is counted before the next is checked.
  slots.run_when_free("founding from {address}", () => 1, forever, () => {
    if rate.remaining(daily(allowance), address).n < 1 { fail Refusal.allowance_used }
    hash = hash_password(name, password)

    charge = Charge { address, allowance }
    database.change(rules.no_caller(), (state, _) => state.found(name, hash)) catch e {
      may_be_saved = e is error.Error(failure) and not failure.had_no_effect()
      if not may_be_saved { charge.cancel_cleanup() }
      fail e
    }
  }) else fail error.unavailable("the founding was canceled")
}

fn hash_password(name: Name, password: Str) -> Text {
  // The library hashes a password's NFC form, in which the Kelvin sign is a K.
  if unicode.nfc(password).equals_no_case_ascii(name) {
    fail Refusal.bad_password("the password can't be your village's name, which everyone sees")
  }

  account.check_and_hash(password, account.PasswordRules {}) catch e {
    if e.status == 400 { fail Refusal.bad_password(e.public_message()) }
    fail e
  }
}

pub fn log_in(socket: net.Conn, name: Name, password: Str) {
  claim if succeeds { account.authenticate_conn returned :known(_) }
  claim before credentials.wrap_password(user, secret) { user == name and secret == password }

  // It saves nothing, so it can't keep a village from being deserted.
  claim never uses saved_state.Database.change

  given = credentials.wrap_password(name, password)
  match account.authenticate_conn(socket, given, claimed => find_account(claimed)) {
    :known(_) => {}
    :unknown | :bad | :expired | :bad_with_reason(_) => fail Refusal.wrong_login
    :down => fail Refusal.login_locked
    :failed(failure) => fail failure
  }
}

// Returns the village's name, its password's hash and its role, which is the same for everyone.
fn find_account(name: Str) -> (Text, Text, Int)? {
  village = try database.state().villages.get(try Name.of(name))
  (name, village.login_hash(), 0)
}

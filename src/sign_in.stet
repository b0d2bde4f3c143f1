// Gives a village a password, and checks it when its player comes back.
import net
import server/account
import server/credentials
import server/rate
import server/rules
import server/saved_state
import ./refusal { Refusal }
import ./state { database, State }
import ./village { Name }

// This lets in a classroom that shares one address.
const foundings = rate.Rate { name: "foundings", n: 60, per: 1h }

// `source` stands for the client's address.
pub fn found(source: u64, name: Name, password: Str) {
  claim if succeeds { saved_state.Database.change returned _ }

  // What's saved is that name and the library's hash of that password, within the address's limit.
  claim before State.found(_, founded, saved) {
    founded == name
      and account.check_and_hash(plaintext: password) returned saved
      and rate.spend returned true
  }

  if not rate.spend(foundings, "{source}", 1) { fail Refusal.too_fast }
  if password.equals_no_case_ascii(name) {
    fail Refusal.bad_password("the password can't be your village's name, which everyone sees")
  }

  hash = account.check_and_hash(password, account.PasswordRules {}) catch e {
    if e.status == 400 { fail Refusal.bad_password(e.public_message()) }
    fail e
  }

  database.change(rules.no_caller(), (state, _) => state.found(name, hash))
}

pub fn log_in(socket: net.Conn, name: Name, password: Str) {
  claim if succeeds { account.authenticate_conn returned :known(_) }
  claim before credentials.wrap_password(user, secret) { user == name and secret == password }

  // It saves nothing, so it can't keep a village from being deserted.
  claim never uses saved_state.Database.change

  given = credentials.wrap_password(name, password)
  match account.authenticate_conn(socket, given, claimed => find_account(claimed)) {
    :known(_) => {}
    :unknown | :bad | :expired | :bad_with_reason(_) => fail Refusal.wrong_login
    :down => fail Refusal.too_fast
    :failed(failure) => fail failure
  }
}

// Returns the village's name, its password's hash and its role, which is the same for everyone.
fn find_account(name: Str) -> (Text, Text, Int)? {
  village = try database.state().villages.get(try Name.of(name))
  (name, village.login_hash(), 0)
}

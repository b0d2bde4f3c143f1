// Gives a village a password.
import server/account
import server/rate
import server/rules
import ./refusal { Refusal }
import ./state { database }
import ./village { Name }

// This lets in a classroom that shares one address.
const foundings = rate.Rate { name: "foundings", n: 60, per: 1h }

// `source` stands for the client's address.
pub fn found(source: u64, name: Name, password: Str) {
  if not rate.spend(foundings, "{source}", 1) { fail Refusal.too_fast }
  hash = account.check_and_hash(password, account.PasswordRules {}) catch e {
    if e.status == 400 { fail Refusal.bad_password(e.public_message()) }
    fail e
  }

  database.change(rules.no_caller(), (state, _) => state.found(name, hash))
}

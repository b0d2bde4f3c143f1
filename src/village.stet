// One player's village.
import server/store
import ./die { Face }
import ./order { Cost }
import ./refusal { Refusal }

pub const max_name_size = 16

// Everyone sees a name, so it holds nothing that could pass for other output.
pub type Name = Text where 1 <= it.size <= max_name_size and it.bytes.all(byte => byte is 'a'..='z')

pub type Village {
  pub readonly password_hash: Text,
  pub readonly grain: Size = 0,
  pub readonly harvested: Size = 0,  // This is its score, which spending doesn't lower.
}

pub Village is store.Row

pub fn Village.new(password_hash: Str) -> Village { Village { password_hash } }

pub fn Village.pay(edit self, cost: Cost) {
  claim succeeds == (cost.grain <= old @grain)
  claim if succeeds { @grain == old @grain - cost.grain }

  if cost.grain > @grain { fail Refusal.short_of_grain(cost.grain - @grain) }
  @grain -= cost.grain
}

pub fn Village.gather(edit self, face: Face) {
  @grain += face
  @harvested += face
}

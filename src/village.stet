// One player's village.
import server/store

pub const max_name_size = 16

// Everyone sees a name, so it holds nothing that could pass for other output.
pub type Name = Text where 1 <= it.size <= max_name_size and it.bytes.all(byte => byte is 'a'..='z')

pub type Village { pub readonly password_hash: Text }

pub Village is store.Row

pub fn Village.new(password_hash: Str) -> Village { Village { password_hash } }

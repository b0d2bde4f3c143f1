// The game is played in seasons, each of which lasts a set number of descents.
import server/store

pub type Length = Int where 1 <= it <= 10_000, "has to be from 1 to 10000"

pub data Season {
  number: Size = 1,
  last_descent: Size? = none,  // This is none until a server that has seasons first opens the game.
}

pub Season is store.Row

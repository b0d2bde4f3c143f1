import ./fixtures { give, two_villages }

test "each kind of field and work has its own mark, even if a village's name begins with v" {
  var state = two_villages()
  state.found("vale", "hash")
  _ = give(edit state, "vale", "claim A5, dig B5 s, dig C5 w, dig D5 e, dig E5 n")
  _ = give(edit state, "elm", "claim F5, bank F5")
  _ = give(edit state, "ash", "claim G5, bank H5")
  expect relief(state, "ash").contains("\n 5 | 50V  50v  50<  50>  49^  48e# 52*  53#  54 ")
}

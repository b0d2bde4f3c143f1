import ./fixtures { orders_in, two_villages }

test "each kind of field and work has its own mark, even if a village's name begins with v" {
  var state = two_villages()
  state.found("vale", "hash")
  _ = state.give_orders("vale", orders_in("claim A5, dig B5 s, dig C5 w, dig D5 e, dig E5 n"))
  _ = state.give_orders("elm", orders_in("claim F5, bank F5"))
  _ = state.give_orders("ash", orders_in("claim G5, bank H5"))
  expect relief(state, "ash").contains("\n 5 | 50V  50v  50<  50>  49^  48e# 52*  53#  54 ")
}

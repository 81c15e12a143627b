// A seed gives the order that it always has. Users may have recorded these orders.
import leash { Limits, Shuffler }
import ./helpers/letters { close, pop_all, roomy }
import ./helpers/orders { no_keys, shuffled }

test "the seed decides the order" {
  limits = Limits { earlier: 5, later: 5 }
  expect shuffled(no_keys(50), limits, 1) == shuffled(no_keys(50), limits, 1)
  expect shuffled(no_keys(50), limits, 1) != shuffled(no_keys(50), limits, 2)
}

test "pops by a key that isn't held leave a seed's order alone" {
  key = each("k", "")
  var shuffler = Shuffler<Char>.new(roomy, 7), order = ""
  expect shuffler.pop(key) is none
  for letter in "abcdefghijklmnopqrstuvwxyz".chars {
    if shuffler.push(letter) is some(released) { order.push_char(released.item) }
    expect shuffler.pop(key) is none
  }

  while shuffler.pop() is some(released) { order.push_char(released.item) }
  expect order == "ebhijkalcmdfrsnpgtoxvuwyzq"
}

test "closes that release only their own items keep a seed's order" {
  var shuffler = Shuffler<Text>.new(roomy, 7), order = ""
  for letter in "abcdefghijklmnopqrstuvwxyz".chars {
    key: Text? = if letter is 'a' | 'e' | 'i' | 'o' | 'u' { "k" } else { none }
    if shuffler.push("{letter}", key) is some(released) { order.add(released.item) }
    if letter is 'j' | 'v' { order.add(close(edit shuffler, "k")) }
  }

  expect order + pop_all(edit shuffler) == "dbhfjaeincokplmuvqsgwrtxyz"
}

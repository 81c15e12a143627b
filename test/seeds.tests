// A seed gives the order that it always has. Users may have recorded these orders.
import leash { Limits, Shuffler }
import ./helpers/letters { close, pop_all, push_all, roomy }
import ./helpers/orders { no_keys, shuffled }

test "the seed decides the order" {
  limits = Limits { earlier: 5, later: 5 }
  expect shuffled(no_keys(50), limits, 1) == shuffled(no_keys(50), limits, 1)
  expect shuffled(no_keys(50), limits, 1) != shuffled(no_keys(50), limits, 2)
}

fn shuffled_alphabet(seed: i128) -> Text {
  var shuffler = Shuffler<Text>.new(roomy, seed)
  push_all(edit shuffler, "abcdefghijklmnopqrstuvwxyz") + pop_all(edit shuffler)
}

test "only a seed's low 64 bits count" {
  wrap = each<i128>(0, 1 << 64)
  expect shuffled_alphabet(wrap + 7) == "ebhijkalcmdfrsnpgtoxvuwyzq"
  expect shuffled_alphabet(wrap - 1) == "defghickjnbalrpmtusxqyovwz"
}

test "a copy of a shuffler goes on as the original does" {
  var original = Shuffler<Text>.new(roomy, 7)
  expect push_all(edit original, "abcdefghij") == "ebhij"
  var copied = copy original
  expect push_all(edit original, "klmnopqrstuvwxyz") + pop_all(edit original)
    == "kalcmdfrsnpgtoxvuwyzq"
  expect copied.held() == 5
  expect push_all(edit copied, "klmnopqrstuvwxyz") + pop_all(edit copied) == "kalcmdfrsnpgtoxvuwyzq"
}

test "pops by a key that isn't held leave a seed's order alone" {
  key = each("k", "")
  var shuffler = Shuffler<Char>.new(roomy, 7), order = ""
  expect shuffler.pop(key) is none
  for letter in "abcdefghijklmnopqrstuvwxyz".chars {
    if shuffler.push(letter) is some(released) { order.push_char(released.item) }
    expect shuffler.pop(key) is none
  }

  while shuffler.pop() is some(released) { order.push_char(released.item) }
  expect order == "ebhijkalcmdfrsnpgtoxvuwyzq"
}

test "closes that release only their own items keep a seed's order" {
  var shuffler = Shuffler<Text>.new(roomy, 7), order = ""
  for letter in "abcdefghijklmnopqrstuvwxyz".chars {
    key: Text? = if letter is 'a' | 'e' | 'i' | 'o' | 'u' { "k" } else { none }
    if shuffler.push("{letter}", key) is some(released) { order.add(released.item) }
    if letter is 'j' | 'v' { order.add(close(edit shuffler, "k")) }
  }

  expect order + pop_all(edit shuffler) == "dbhfjaeincokplmuvqsgwrtxyz"
}

test "closes that release other items too keep a seed's order" {
  var shuffler = Shuffler<Text>.new(roomy, 7), order = "", closes = List<Text>()
  for letter in "abcdefghijklmnopqrstuvwxyz".chars {
    returned = match letter {
      'i' | 'u' => shuffler.push("{letter}", key: "k", earlier: 1)
      'f' | 'r' => shuffler.push("{letter}", later: 2)
      else => shuffler.push("{letter}")
    }

    if returned is some(released) { order.add(released.item) }
    if letter is 'j' | 'v' {
      closed = close(edit shuffler, "k")
      order.add(closed)
      closes.push(closed)
    }
  }

  expect closes == ["dai", "gqu"]
  expect order + pop_all(edit shuffler) == "ebhfjdaicknlmstorgqupzyvwx"
}

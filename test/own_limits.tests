// Items with limits of their own.
import leash { Limits, Places, Shuffler }

data Item { key: Text? = none, earlier: Places? = none, later: Places? = none }

const plain = Item {}
const pinned = Item { earlier: 0, later: 0 }

// Names the items a, b, c and so on, and returns the order that they come out in.
fn shuffled(limits: Limits, items: [Item], seed: Int) -> Text {
  var shuffler = Shuffler<Char>.new(limits, seed), order = ""
  for at, item in items {
    released = shuffler.push(Char(u8('a' + at)), item.key, item.earlier, item.later) else continue
    order.push_char(released.item)
  }

  while shuffler.pop() is some(released) { order.push_char(released.item) }
  order
}

// How often each order comes out, from 6,000 seeds.
fn tally(limits: Limits, items: [Item]) -> Map<Text, Int> {
  var counts = Map<Text, Int>()
  for seed in 0..6000 { counts.increment(shuffled(limits, items, seed)) }
  counts
}

fn listed(counts: Map<Text, Int>) -> Text { counts.keys().sorted().join(" ") }

const roomy = Limits { earlier: 3, later: 9 }

test "an item with 0/0 stays where it is, and others may pass it" {
  expect listed(tally(Limits { earlier: 2, later: 2 }, [plain, pinned, plain])) == "abc cba"
}

test "items that share a deadline narrow the draw before any is due" {
  counts = tally(roomy, [Item { later: 2 }, Item { later: 1 }, Item { later: 0 }, plain])
  expect listed(counts) == "abcd acbd bacd bcad cabd cbad"

  // Each count should be 1000, with a standard deviation of 29.
  expect counts.all((_, count) => 900 <= count <= 1100)
}

test "an urgent item hurries the older items of its key" {
  counts = tally(roomy, [Item { key: "k" }, plain, Item { key: "k", later: 0 }, plain])
  expect listed(counts) == "abcd acbd acdb adcb bacd dacb"

  // Each count should be 2000, with a standard deviation of 37.
  for first in ["a", "b", "d"] {
    expect 1870 <= counts.filter((order, _) => order.starts_with(first)).values().sum() <= 2130
  }
}

test "an item that can't go yet holds back the younger items of its key" {
  counts = tally(roomy, [plain, plain, Item { key: "k", earlier: 0 }, Item { key: "k" }])
  expect listed(counts) == "abcd bacd"
}

test "a pop in mid-stream leaves a place for each held item" {
  var orders = Map<Text, Int>()
  for seed in 0..200 {
    var shuffler = Shuffler<Text>.new(roomy, seed), order = "a"
    expect shuffler.push("a", later: 1) is none
    expect shuffler.push("b", earlier: 0, later: 0) is none
    expect shuffler.push("c") is none
    expect shuffler.pop()?.item == "a"
    expect shuffler.push("d") is none
    while shuffler.pop() is some(released) { order.add(released.item) }
    orders.increment(order)
  }

  expect listed(orders) == "abcd abdc"
}

test "limits that are no tighter than the stream's change nothing" {
  limits = Limits { earlier: 1, later: 1 }
  own = each(1, 50, Int.max_value())
  loose = Item { earlier: own, later: own }
  expect listed(tally(limits, [loose, loose, loose])) == "abc acb bac"
  for seed in 0..200 {
    expect shuffled(limits, [loose, loose, loose], seed)
      == shuffled(limits, [plain, plain, plain], seed)
  }

  // These are the orders that the demo has always shown.
  expect shuffled(limits, List.filled(26, loose), 7) == "bacedgfihkjlmnoqpsrutwvxzy"
  expect shuffled(
    Limits { earlier: 5, later: 20 },
    List.filled(26, Item { earlier: 5, later: max(own, 20) }),
    7,
  ) == "ebhijkalcmdfrsnpgtoxvuwyzq"
}

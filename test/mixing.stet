// Measures how well streams mix. It checks that README.md has each figure in its tables, and that
// its advice holds at other limits.
import leash { Limits, Meter, Places, Released, Shuffler }

const readme: [u8] = embed "../README.md"
const usual = Limits { earlier: 1000, later: 4000 }

data Mixing { neighbors_kept: F64, at_deadline: F64, mean_distance: F64 }

// Shuffles the numbers below `count`, without keys. `later_of` gives each its own limit, if any.
fn shuffled(count: Size, limits: Limits, later_of: fn(Int) -> Places?) -> List<Size> {
  var shuffler = Shuffler<Size>.new(limits, 1), order = List<Size>()
  for number in 0..count {
    if shuffler.push(number, later: later_of(number)) is some(released) {
      order.push(released.item)
    }
  }

  while shuffler.pop() is some(released) { order.push(released.item) }
  order
}

fn with_plain_items(count: Size, limits: Limits) -> Mixing {
  var meter = Meter(), at_deadline = 0
  for to, from in shuffled(count, limits, _ => none) {
    meter.record(from)
    if to - from == limits.later { at_deadline += 1 }
  }

  Mixing {
    neighbors_kept: meter.neighbors_kept(),
    at_deadline: F64(at_deadline) / F64(count),
    mean_distance: meter.mean_distance(),
  }
}

fn limits_row(earlier: Places, later: Places) -> Text {
  found = with_plain_items(200_000, Limits { earlier, later })
  cells = [
    earlier.with_commas(),
    later.with_commas(),
    percent(found.neighbors_kept),
    percent(found.at_deadline),
    whole(found.mean_distance),
  ]
  "| {cells.join(" | ")} |"
}

// Whether an `earlier` of a quarter or a half of `later` mixes well, and one above it mixes worse.
fn is_limits_rule_true(later: Places) -> Bool {
  advised = [4, 2].map(parts => with_plain_items(10_000, Limits { earlier: later / parts, later }))
  raised =
    [1, 2, 10].map(times => with_plain_items(10_000, Limits { earlier: times * later, later }))
  advised.all(found => found.neighbors_kept < 0.11 and found.at_deadline < 0.08)
    and raised[0].neighbors_kept < raised[1].neighbors_kept < raised[2].neighbors_kept
}

// Whether equal limits mix about as well as any, as README.md says of a `later` under 10.
fn is_small_limits_rule_true(later: Places) -> Bool {
  advised = with_plain_items(5000, Limits { earlier: later, later }).neighbors_kept
  every earlier in 0..=2 * later {
    advised < with_plain_items(5000, Limits { earlier, later }).neighbors_kept + 0.02
  }
}

// Whether an urgent item in every hundred leaves the rest well mixed, with every limit kept.
fn is_urgent_rule_true() -> Bool {
  var meter = Meter()
  for to, from in shuffled(200_000, usual, number => if number % 100 == 0 { 10 } else { none }) {
    later = if from % 100 == 0 { 10 } else { usual.later }
    if from - to > usual.earlier or to - from > later { return false }
    meter.record(from)
  }

  meter.items == 200_000 and meter.mean_distance() > 700.0 and meter.neighbors_kept() < 0.01
}

// The rest measure how well the items without keys mix among themselves.

// An item without a key is its number among those, and one with a key is none.
type Item = Size?

data Meters { all: Meter = Meter(), keyless: Meter = Meter() }

fn Meters.record(edit self, returned: Released<Item>?) -> ignorable Bool {
  released = returned else return false
  @all.record(released.from)
  if released.item is some(number) { @keyless.record(number) }
  true
}

// Pushes a million items, and gives one in `period` a key, from `key_count` keys in turn.
fn with_busy_keys(
  limits: Limits,
  period: Int,
  key_count: Int = 1,
  later: Places? = none,
) -> Meters {
  var shuffler = Shuffler<Item, Int>.new(limits, 7), meters = Meters {}, keyless = 0
  for from in 0..1_000_000 {
    if from % period == 0 {
      meters.record(shuffler.push(none, from / period % key_count, later: later))
    } else {
      meters.record(shuffler.push(keyless))
      keyless += 1
    }
  }

  while meters.record(shuffler.pop()) {}
  meters
}

fn busy_row(
  title: Str,
  limits: Limits,
  period: Int,
  key_count: Int = 1,
  later: Places? = none,
) -> Text {
  Meters { all, keyless } = with_busy_keys(limits, period, key_count, later)
  row(title, limits, [whole(keyless.mean_distance()), whole(all.mean_distance())])
}

// Whether the mixing halves and stops at the shares that README.md gives, as the mean distance
// rises.
fn is_busy_rule_true(limits: Limits) -> Bool {
  period = (limits.earlier + limits.later) / limits.earlier
  quiet = with_busy_keys(limits, 1_000_000).keyless.mean_distance()
  halved = with_busy_keys(limits, 2 * period)
  stopped = with_busy_keys(limits, period)
  0.45 < halved.keyless.mean_distance() / quiet < 0.55
    and stopped.keyless.mean_distance() / quiet < 0.05
    and quiet < halved.all.mean_distance() < stopped.all.mean_distance()
}

// Pushes `period - 1` items with a new key and one with none, and closes the key, 100,000 times.
// After each close, it makes plain pops until at most `most_held` items are left.
fn with_closes(limits: Limits, period: Int, most_held: Int? = none) -> Meters {
  var shuffler = Shuffler<Item, Int>.new(limits, 7), meters = Meters {}
  for connection in 0..100_000 {
    for _ in 1..period { meters.record(shuffler.push(none, connection)) }
    meters.record(shuffler.push(connection))
    while meters.record(shuffler.pop(connection)) {}
    while most_held is some(most) and shuffler.held() > most { meters.record(shuffler.pop()) }
  }

  meters
}

fn closes_row(title: Str, limits: Limits, period: Int, most_held: Int? = none) -> Text {
  keyless = with_closes(limits, period, most_held).keyless
  row(title, limits, [whole(keyless.mean_distance()), percent(keyless.neighbors_kept())])
}

// Whether the mixing stops at the share that README.md gives, and each of its remedies works.
fn is_closes_rule_true(limits: Limits) -> Bool {
  period = (limits.earlier + limits.later) / limits.earlier
  advised = limits.later / period / 2
  remedies = [
    with_closes(Limits { ..limits, earlier: advised }, period),
    with_closes(Limits { ..limits, later: 2 * period * limits.earlier }, period),
    with_closes(limits, period, most_held: advised),
  ]

  with_closes(limits, period).keyless.neighbors_kept() > 0.8
    and with_closes(limits, period + 1).keyless.neighbors_kept() == 1.0
    and remedies.all(meters => meters.keyless.neighbors_kept() < 0.05)
}

fn row(title: Str, limits: Limits, figures: [Text]) -> Text {
  "| {title} | {limits.earlier.with_commas()}/{limits.later.with_commas()} | {figures.join(" | ")} |"
}

fn whole(figure: F64) -> Text {
  (figure.round().to_int() else panic("it's finite")).with_commas()
}

fn percent(share: F64) -> Text { "{whole(100.0 * share)}%" }

fn main() {
  rows = [
    limits_row(25, 100),
    limits_row(50, 100),
    limits_row(100, 100),
    limits_row(1000, 100),
    limits_row(1000, 10),
    limits_row(1000, 4000),
    limits_row(1, 4),
    limits_row(4, 4),
    busy_row("1 in 1,000", usual, 1000),
    busy_row("1 in 20", usual, 20),
    busy_row("1 in 10", usual, 10),
    busy_row("1 in 6", usual, 6),
    busy_row("1 in 5", usual, 5),
    busy_row("1 in 5, spread over 10 keys", usual, 5, key_count: 10),
    busy_row("1 in 5, spread over 1,000 keys", usual, 5, key_count: 1000),
    busy_row("1 in 5", Limits { ..usual, earlier: 2000 }, 5),
    busy_row("1 in 5, each with `later: 10`", usual, 5, later: 10),
    closes_row("1 in 2", usual, 2),
    closes_row("1 in 4", usual, 4),
    closes_row("1 in 5", usual, 5),
    closes_row("1 in 10", usual, 10),
    closes_row("1 in 10", Limits { ..usual, earlier: 200 }, 10),
    closes_row("1 in 10", Limits { ..usual, later: 20_000 }, 10),
    closes_row("1 in 10, popping down to 200", usual, 10, most_held: 200),
  ]

  missing = rows.filter(line => not readme.contains(line))
  for line in missing { Console.print(line) }
  if not missing.is_empty() { panic("README.md doesn't have those rows") }

  for later in [20, 400] {
    if not is_limits_rule_true(later) { panic("the best limits differ when later is {later}") }
  }

  for later in 1..10 {
    if not is_small_limits_rule_true(later) { panic("equal limits of {later} mix poorly") }
  }

  if not is_urgent_rule_true() { panic("a few urgent items spoil the mix, or break a limit") }
  for (earlier, later) in [(100, 200), (100, 400), (500, 4500)] {
    limits = Limits { earlier, later }
    if not is_busy_rule_true(limits) { panic("busy keys differ at {earlier}/{later}") }
    if not is_closes_rule_true(limits) { panic("closes differ at {earlier}/{later}") }
  }
}

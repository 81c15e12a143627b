// Measures how well the items without keys mix among themselves, and checks that README.md has each
// figure, and that its rules hold at other limits.
import leash { Limits, Meter, Places, Released, Shuffler }

const readme: [u8] = embed "../README.md"
const usual = Limits { earlier: 1000, later: 4000 }

// An item without a key is its number among those, and one with a key is none.
type Item = Size?

data Meters { all: Meter = Meter(), keyless: Meter = Meter() }

fn Meters.record(edit self, returned: Released<Item>?) -> ignorable Bool {
  released = returned else return false
  @all.record(released.from)
  if released.item is some(number) { @keyless.record(number) }
  true
}

// Pushes a million items, and gives one in `period` a key, from `key_count` keys in turn.
fn with_busy_keys(
  limits: Limits,
  period: Int,
  key_count: Int = 1,
  later: Places? = none,
) -> Meters {
  var shuffler = Shuffler<Item, Int>.new(limits, 7), meters = Meters {}, keyless = 0
  for from in 0..1_000_000 {
    if from % period == 0 {
      meters.record(shuffler.push(none, from / period % key_count, later: later))
    } else {
      meters.record(shuffler.push(keyless))
      keyless += 1
    }
  }

  while meters.record(shuffler.pop()) {}
  meters
}

fn busy_row(
  title: Str,
  limits: Limits,
  period: Int,
  key_count: Int = 1,
  later: Places? = none,
) -> Text {
  Meters { all, keyless } = with_busy_keys(limits, period, key_count, later)
  row(title, limits, [whole(keyless.mean_distance()), whole(all.mean_distance())])
}

// Whether the mixing halves and stops at the shares that README.md gives, as the mean distance
// rises.
fn is_busy_rule_true(limits: Limits) -> Bool {
  period = (limits.earlier + limits.later) / limits.earlier
  quiet = with_busy_keys(limits, 1_000_000).keyless.mean_distance()
  halved = with_busy_keys(limits, 2 * period)
  stopped = with_busy_keys(limits, period)
  0.45 < halved.keyless.mean_distance() / quiet < 0.55
    and stopped.keyless.mean_distance() / quiet < 0.05
    and quiet < halved.all.mean_distance() < stopped.all.mean_distance()
}

// Pushes `period - 1` items with a new key and one with none, and closes the key, 100,000 times.
// After each close, it makes plain pops until at most `most_held` items are left.
fn with_closes(limits: Limits, period: Int, most_held: Int? = none) -> Meters {
  var shuffler = Shuffler<Item, Int>.new(limits, 7), meters = Meters {}
  for connection in 0..100_000 {
    for _ in 1..period { meters.record(shuffler.push(none, connection)) }
    meters.record(shuffler.push(connection))
    while meters.record(shuffler.pop(connection)) {}
    while most_held is some(most) and shuffler.held() > most { meters.record(shuffler.pop()) }
  }

  meters
}

fn closes_row(title: Str, limits: Limits, period: Int, most_held: Int? = none) -> Text {
  keyless = with_closes(limits, period, most_held).keyless
  row(title, limits, [whole(keyless.mean_distance()), "{whole(100.0 * keyless.neighbors_kept())}%"])
}

// Whether the mixing stops at the share that README.md gives, and each of its remedies works.
fn is_closes_rule_true(limits: Limits) -> Bool {
  period = (limits.earlier + limits.later) / limits.earlier
  advised = limits.later / period / 2
  remedies = [
    with_closes(Limits { ..limits, earlier: advised }, period),
    with_closes(Limits { ..limits, later: 2 * period * limits.earlier }, period),
    with_closes(limits, period, most_held: advised),
  ]

  with_closes(limits, period).keyless.neighbors_kept() > 0.8
    and with_closes(limits, period + 1).keyless.neighbors_kept() == 1.0
    and remedies.all(meters => meters.keyless.neighbors_kept() < 0.05)
}

fn row(title: Str, limits: Limits, figures: [Text]) -> Text {
  "| {title} | {limits.earlier.with_commas()}/{limits.later.with_commas()} | {figures.join(" | ")} |"
}

fn whole(figure: F64) -> Text {
  (figure.round().to_int() else panic("it's finite")).with_commas()
}

fn main() {
  rows = [
    busy_row("1 in 1,000", usual, 1000),
    busy_row("1 in 20", usual, 20),
    busy_row("1 in 10", usual, 10),
    busy_row("1 in 6", usual, 6),
    busy_row("1 in 5", usual, 5),
    busy_row("1 in 5, spread over 10 keys", usual, 5, key_count: 10),
    busy_row("1 in 5, spread over 1,000 keys", usual, 5, key_count: 1000),
    busy_row("1 in 5", Limits { ..usual, earlier: 2000 }, 5),
    busy_row("1 in 5, each with `later: 10`", usual, 5, later: 10),
    closes_row("1 in 2", usual, 2),
    closes_row("1 in 4", usual, 4),
    closes_row("1 in 5", usual, 5),
    closes_row("1 in 10", usual, 10),
    closes_row("1 in 10", Limits { ..usual, earlier: 200 }, 10),
    closes_row("1 in 10", Limits { ..usual, later: 20_000 }, 10),
    closes_row("1 in 10, popping down to 200", usual, 10, most_held: 200),
  ]

  missing = rows.filter(line => not readme.contains(line))
  for line in missing { Console.print(line) }
  if not missing.is_empty() { panic("README.md doesn't have those rows") }

  for (earlier, later) in [(100, 200), (100, 400), (500, 4500)] {
    limits = Limits { earlier, later }
    if not is_busy_rule_true(limits) { panic("busy keys differ at {earlier}/{later}") }
    if not is_closes_rule_true(limits) { panic("closes differ at {earlier}/{later}") }
  }
}

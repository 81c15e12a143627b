// Checks that a shuffler fits in the bytes that README.md gives for each held item.
import leash { Limits, Shuffler }
import tasks

const readme: [u8] = embed "../README.md"

// The number in front of some words in README.md.
fn figure_before(words: Str) -> Int {
  number = readme.cut_bytes(words).0.trim().cut_last(' ').1 else panic("README.md has no words")
  number.replace(",", "").to_int() else panic("README.md has no figure before \"{words}\"")
}

fn run_stream(earlier: Int, count: Int) {
  var shuffler = Shuffler<Int, Int>.new(Limits { earlier, later: 4 * earlier }, 7)
  for number in 0..count { _ = shuffler.push(number, later: 0) }
}

fn main() {
  allowed = figure_before("bytes for each held item") + figure_before("for an Int")
  tasks.isolated(
    limits: tasks.Limits { memory: 530_000 * allowed },
    () => run_stream(530_000, 3_000_000),
  )
}

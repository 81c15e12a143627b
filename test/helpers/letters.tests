// For short streams of letters, whose order a test spells out.
import leash { Limits, Released, Shuffler }

pub const roomy = Limits { earlier: 5, later: 20 }

pub fn out(item: Str, from: Size, to: Size) -> Released<Text> { Released { item, from, to } }

// These two pop until nothing is returned, and list the items.
pub fn pop_all(edit shuffler: Shuffler<Text>) -> Text {
  var order = ""
  while shuffler.pop() is some(released) { order.add(released.item) }
  order
}

pub fn close(edit shuffler: Shuffler<Text>, key: Text) -> Text {
  var order = ""
  while shuffler.pop(key) is some(released) { order.add(released.item) }
  order
}

// Pushes each letter as a plain item, and lists the items that are released.
pub fn push_all(edit shuffler: Shuffler<Text>, letters: Str) -> Text {
  var order = ""
  for letter in letters.chars {
    if shuffler.push("{letter}") is some(released) { order.add(released.item) }
  }

  order
}

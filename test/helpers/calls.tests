// Calls on a shuffler, as data that a test can generate. There are few keys and the limits are
// small, so that they often get in each other's way.
import leash { Released, Shuffler }

pub type Small = Int where 0 <= it <= 6
pub type Color = red | green | blue
pub data Pushed { key: Color?, earlier: Small?, later: Small? }

// A pop without a color is a plain one.
pub type Call = push(Pushed) | pop(Color?)
pub type PlainCall = Call where it is not :pop(some(_))

// Makes the call. If it's a push, that's of the item given.
pub fn make_call<Item: Owned>(
  edit shuffler: Shuffler<Item, Color>,
  call: Call,
  take item: Item,
) -> Released<Item>? {
  match call {
    :push(own) => shuffler.push(item, own.key, own.earlier, own.later)
    :pop(some(color)) => shuffler.pop(color)
    :pop(none) => shuffler.pop()
  }
}

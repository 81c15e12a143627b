// Holds the items that have arrived and haven't left. It knows nothing of limits or chance.
//
// An item is known by its position, which is the number of items that arrived before it.

pub type Buffer<Item: Owned> {
  pub readonly arrived: Size,
  pub readonly held: Map<Int, Item>,

  // The whole history, for proofs. It takes no memory.
  pub readonly items: ProofOnly<List<Item>>,
  pub readonly departures: ProofOnly<List<Int>>,
}
  claim @items.size == @arrived and @departures.size + @held.size == @arrived
  claim every position, item in @held {
    0 <= position < @arrived and identical(item, @items[position])
  }
  // Each item has either left or is still held, and none has left twice.
  claim every position in @departures { 0 <= position < @arrived and not @held.has(position) }
  claim every position in 0..@arrived { @held.has(position) or @departures.has(position) }
  claim every second in 0..@departures.size {
    every first in 0..second { @departures[first] != @departures[second] }
  }

pub fn Buffer.new() -> Buffer<Item> {
  Buffer { arrived: 0, held: Map(), items: proof_only([]), departures: proof_only([]) }
}

pub fn Buffer.departed(self) -> Int { @arrived - @held.size }

pub fn Buffer.add(edit self, take item: Item) {
  claim identical(@items, old @items + [old item]) and @departures == old @departures
  claim every position: Int {
    @held.has(position) == (position == old @arrived or (old @held).has(position))
  }

  @items = proof_only(@items + [item])
  @held[@arrived] = item
  @arrived += 1
}

pub fn Buffer.remove(edit self, position: Int) -> Item {
  proved require @held.has(position)

  claim identical(@items, old @items) and @departures == old @departures + [position]
  claim identical(result, @items[position])
  claim every other: Int {
    @held.has(other) == (other != position and (old @held).has(other))
  }

  @departures = proof_only(@departures + [position])
  @held.swap_remove(position) else panic("only a held item is removed")
}

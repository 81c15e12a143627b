// The shuffler's tests are in test/, by rule. These let them reach its private generator.

// The random number that the shuffler would use next.
pub fn next_number<K: Key + Copy + Owned>(shuffler: Shuffler<Int, K>) -> Int {
  rules.roll(shuffler.rng, 1 << 60).0
}

// A copy of the shuffler that draws by another seed.
pub fn reseeded<K: Key + Copy + Owned>(shuffler: Shuffler<Int, K>, seed: Int) -> Shuffler<Int, K> {
  Shuffler { ..shuffler, rng: random.new(seed) }
}

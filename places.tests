test "a count goes on past 32 bits, and right up to the last place" {
  count = each(0, (1 << 31) - 1, (1 << 32) - 1, (1 << 56) - 1)
  expect one_more(count) == count + 1
}

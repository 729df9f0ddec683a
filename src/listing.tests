test "an excerpt is on one line, and is cut between words" {
  expect excerpt_of("Born at Wye.\n\nDied at sea.") == "Born at Wye. Died at sea."
  expect excerpt_of("Hannah ".repeat(50)) == "{"Hannah ".repeat(28).trim()}…"
  expect excerpt_of("é".repeat(150)) == "{"é".repeat(100)}…"
}

test "every item is on exactly one page" {
  (size, page_count) = each((0, 1), (1, 1), (20, 1), (21, 2), (45, 3))
  items = List.filled_by(size, i => i)
  expect page_of(items, 1).1 == Paging { page: 1, page_count, total: size }
  expect List.filled_by(page_count, i => i + 1).flat_map(page => page_of(items, page).0) == items
  expect page_of(items, Int.max_value()) == page_of(items, page_count)
  expect page_of(items, -1) == page_of(items, 1)
}

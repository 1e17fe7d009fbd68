// Lists that keep only their latest items.

pub fn push<T>(edit items: List<T>, take item: T, most: Int) {
  items.push(item)
  if items.size > most { _ = items.remove(0) }
}

test "the oldest item makes way" {
  var items: List<Int> = [1]
  for item in [2, 3] { push(edit items, item, 2) }
  expect items == [2, 3]
}

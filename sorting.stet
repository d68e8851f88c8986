// A heap sort. The lists' own sorts add 10 KB of code or more for each type of item, which came to
// a tenth of an importer's memory, and a table is only sorted as it's built.

// Items that tie may come in any order.
pub fn sorted<T>(take items: List<T>, before: fn(T, T) -> Bool) -> List<T> {
  if items.size < 2 { return items }

  var ordered = List<T>()
  ordered.reserve_exact(items.size)
  var heap = Heap.of(items, before)
  while heap.pop(before) is some(item) { ordered.push(item) }
  ordered
}

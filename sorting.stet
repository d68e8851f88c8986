// A heap sort. The lists' own sorts add 10 KB of code or more for each type of item, which came to
// a tenth of an importer's memory, and a table is only sorted as it's built.

// Items that tie may come in any order.
pub fn sorted<T>(take items: List<T>, before: fn(T, T) -> Bool) -> List<T> {
  claim is_permutation(result, items)
  claim if is_strict_weak_order(items, before) {
    every later in 0..result.size {
      every at in 0..later { not before(result[later], result[at]) }
    }
  }

  if items.size < 2 { return items }

  var ordered = List<T>()
  ordered.reserve_exact(items.size)
  var heap = Heap.of(items, before)
  while heap.pop(before) is some(item) {
    invariant is_permutation(ordered + heap.items(), old items)

    invariant if is_strict_weak_order(old items, before) { is_heap(heap.items(), before) }
    invariant if is_strict_weak_order(old items, before) {
      every at in 0..ordered.size { is_minimum(ordered[at], heap.items(), before) }
    }

    ordered.push(item)
  }

  ordered
}

pub fn sorted_texts(take texts: List<Str>) -> List<Str> { sorted(texts, (a, b) => a < b) }

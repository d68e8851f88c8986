part of dictionary

// The first `count` texts are done. A bucket's entries are linked from the last to the first.
spec fn has_short_texts(buckets: [Number], entries: [Entry], texts: [Str], count: Int) -> Bool {
  0 <= count <= texts.size
    and entries.size == texts.size + 1
    and 0 < buckets.size <= 1 << 48
    and (every at in 0..buckets.size {
      buckets[at] <= count and is_in_bucket(buckets[at], at, buckets.size, entries, texts)
    })
    and every at in 0..count {
      if texts[at].size <= max_packed_size {
        entry = entries[at + 1]
        home = entry.packed.bucket(buckets.size)
        entry.packed == pack(texts[at])
          and buckets[home] > at
          and entry.next_in_bucket <= at
          and is_in_bucket(entry.next_in_bucket, home, buckets.size, entries, texts)
          and every between in entry.next_in_bucket..at {
            not is_in_bucket(between + 1, home, buckets.size, entries, texts)
          }
      }
    }
}

spec fn is_in_bucket(
  number: Int,
  bucket: Int,
  buckets: Size,
  entries: [Entry],
  texts: [Str],
) -> Bool {
  number == 0
    or (0 < number <= texts.size
      and number < entries.size
      and texts[number - 1].size <= max_packed_size
      and entries[number].packed.bucket(buckets) == bucket)
}

spec fn has_long_texts(long_texts: Map<Text, Number>, texts: [Str], count: Int) -> Bool {
  0 <= count <= texts.size
    and (every at in 0..count {
      if texts[at].size > max_packed_size {
        long_texts.get(texts[at]) is some(number) and number == at + 1
      }
    })
    and every text, number in long_texts { 0 < number <= count and texts[number - 1] == text }
}

proof fn packs_apart(one: [u8], other: [u8]) {
  require one.size <= max_packed_size, other.size <= max_packed_size
  claim (pack(one) == pack(other)) == (one == other)
}

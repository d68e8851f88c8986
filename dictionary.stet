// Numbers a fixed list of texts, and finds a text's number faster than a Map does. Most names and
// values are short, and those are hashed and compared as two integers, with no loop or call.

part proofs/dictionary

const max_packed_size = 16

// A short text, as numbers that no other text has.
data Packed { size: Size, head: u64, tail: u64 }

inline fn pack(bytes: [u8]) -> Packed {
  require bytes.size <= max_packed_size

  size = bytes.size
  if size >= 4 {
    // The four pieces overlap so as to cover any size, since a branch on it is hard to predict.
    inset = size / 8 * 4
    head = u64(bytes.load_le32(0)) << 32 | u64(bytes.load_le32(inset))
    tail = u64(bytes.load_le32(size - 4)) << 32 | u64(bytes.load_le32(size - 4 - inset))
    Packed { size, head, tail }
  } else if size > 0 {
    Packed { size, head: u64(bytes[0]) << 8 | u64(bytes[size / 2]), tail: bytes[size - 1] }
  } else {
    Packed { size, head: 0, tail: 0 }
  }
}

inline fn Packed.bucket(self, buckets: Size) -> Int {
  claim result >= 0 and (buckets == 0 or result < buckets)

  hash = @head *% 0x9e37_79b9_7f4a_7c15 +% @tail *% 0xc2b2_ae3d_27d4_eb4f
  Int(hash.mul_high(u64(buckets)))
}

// A text's position in the list, counting from 1. It's 0 for a text that isn't listed.
pub type Number = u32

// A switch adds one to a Number, so the greatest u32 isn't one.
pub fn number_at(position: Size) -> Number {
  claim result == position + 1 and result < Number.max_value()

  if position >= Number.max_value() - 1 { panic("a table has fewer than 2^32 names or operands") }
  Number(position + 1)
}

data Entry { packed: Packed, next_in_bucket: Number }

// Entries are by number. The first is only there so that a search can begin without a test.
pub type Dictionary {
  buckets: List<Number>,
  entries: List<Entry>,
  long_texts: Map<Text, Number>,
  longest: Size,
  pub readonly texts: ProofOnly<List<Text>>,
}
  claim @texts.size < Number.max_value()
  claim @entries.size == @texts.size + 1 and @buckets.size > 0
  claim are_distinct(@texts)
  claim has_short_texts(@buckets, @entries, @texts, @texts.size)
  claim has_long_texts(@long_texts, @texts, @texts.size)
  claim every text in @texts { text.size <= @longest }

pub spec fn are_distinct(texts: [[u8]]) -> Bool {
  every later in 0..texts.size {
    every at in 0..later { texts[at] != texts[later] }
  }
}

// Whether a search of the list by plain comparison gives this number.
pub spec fn is_number_of(number: Int, text: [u8], texts: [[u8]]) -> Bool {
  0 <= number <= texts.size
    and every at in 0..texts.size { (texts[at] == text) == (number == at + 1) }
}

// With this many, few texts share a bucket, and so a search seldom takes a second pass.
const buckets_per_text = 8

internal fn Dictionary.new(texts: [Str]) -> Dictionary {
  proved require are_distinct(texts)
  claim result.texts == texts
  claim terminates

  var buckets = List.filled(texts.size * buckets_per_text + 1, Number(0))
  var entries = List.filled(texts.size + 1, Entry { packed: pack(""), next_in_bucket: 0 })
  var long_texts = Map<Text, Number>(), longest: Size = 0
  for at, text in texts {
    invariant at < Number.max_value()
    invariant has_short_texts(buckets, entries, texts, at)

    longest = max(longest, text.size)
    number = number_at(at)
    if text.size > max_packed_size {
      long_texts[text] = number
      continue
    }

    packed = pack(text)
    edit first = buckets[packed.bucket(buckets.size)]
    entries[at + 1] = Entry { packed, next_in_bucket: first }
    first = number
  }

  Dictionary { buckets, entries, long_texts, longest, texts: proof_only(texts) }
}

pub fn Dictionary.size(self) -> Size {
  claim result == @texts.size

  @entries.size - 1
}

fn is_short(text: Str) -> Bool { text.size <= max_packed_size }

pub inline fn Dictionary.number_of(self, text: Str) -> Number {
  claim is_number_of(result, text, @texts)
  claim never panics
  claim terminates

  // A sibling's value is looked up again for each later sibling, so a huge one mustn't be hashed.
  if not is_short(text) {
    return if text.size > @longest { 0 } else { @long_texts.get(text) else 0 }
  }

  packed = pack(text)
  var number = @buckets[packed.bucket(@buckets.size)]
  loop {
    invariant number == 0 or @texts[number - 1].size <= max_packed_size
    invariant every at in 0..@texts.size {
      if @texts[at] == text { at < number }
    }

    invariant number == 0
      or @entries[number].packed.bucket(@buckets.size) == packed.bucket(@buckets.size)
    decreases number

    entry = @entries[number]
    proof if number != 0 { packs_apart(@texts[number - 1], text) }
    if entry.packed == packed or number == 0 { return number }
    number = entry.next_in_bucket
  }
}

// One text, in a form that's quick to compare with others.
pub type Needle { pub readonly text: Text, ends: (u64, u64) }
  claim @ends == ends_of(@text)

// A text's first and last bytes, which between them are all of a short one.
inline fn ends_of(bytes: [u8]) -> (u64, u64) {
  size = bytes.size
  if size >= 8 {
    (bytes.load_le64(0), bytes.load_le64(size - 8))
  } else if size >= 4 {
    (bytes.load_le32(0), bytes.load_le32(size - 4))
  } else if size >= 2 {
    (bytes.load_le16(0), bytes[size - 1])
  } else {
    (bytes.first() else 0, 0)
  }
}

pub fn Needle.new(text: Str) -> Needle { Needle { text, ends: ends_of(text) } }

pub inline fn Needle.equals(self, other: Str) -> Bool {
  claim result == (other == @text)

  other.size == @text.size and ends_of(other) == @ends and (is_short(other) or other == @text)
}

// Numbers a fixed list of texts, and finds a text's number faster than a Map does. Most names and
// values are short, and those are hashed and compared as two integers, with no loop or call.

const max_packed_size = 16

// A short text, as numbers that no other text has.
data Packed { size: Size, head: u64, tail: u64 }

inline fn pack(bytes: [u8]) -> Packed {
  require bytes.size <= max_packed_size

  size = bytes.size
  if size >= 4 {
    // The four pieces overlap so as to cover any size, since a branch on it is hard to predict.
    inset = size / 8 * 4
    head = u64(bytes.load_le32(0)) << 32 | u64(bytes.load_le32(inset))
    tail = u64(bytes.load_le32(size - 4)) << 32 | u64(bytes.load_le32(size - 4 - inset))
    Packed { size, head, tail }
  } else if size > 0 {
    Packed { size, head: u64(bytes[0]) << 8 | u64(bytes[size / 2]), tail: bytes[size - 1] }
  } else {
    Packed { size, head: 0, tail: 0 }
  }
}

inline fn Packed.bucket(self, buckets: Size) -> Int {
  hash = @head *% 0x9e37_79b9_7f4a_7c15 +% @tail *% 0xc2b2_ae3d_27d4_eb4f
  Int(hash.mul_high(u64(buckets)))
}

// A text's position in the list, counting from 1. It's 0 for a text that isn't listed.
pub type Number = u32

data Entry { packed: Packed, next_in_bucket: Number }

// Entries are by number. The first is only there so that a search can begin without a test.
pub type Dictionary { buckets: List<Number>, entries: List<Entry>, long_texts: Map<Text, Number> }

// With this many, few texts share a bucket, and so a search seldom takes a second pass.
const buckets_per_text = 8

// No text may be listed twice.
pub fn Dictionary.new(texts: [Str]) -> Dictionary {
  var buckets = List.filled(texts.size * buckets_per_text + 1, Number(0))
  var entries = List.filled(texts.size + 1, Entry { packed: pack(""), next_in_bucket: 0 })
  var long_texts = Map<Text, Number>()
  for at, text in texts {
    if text.size > max_packed_size {
      long_texts[text] = Number(at + 1)
      continue
    }

    packed = pack(text)
    edit first = buckets[packed.bucket(buckets.size)]
    entries[at + 1] = Entry { packed, next_in_bucket: first }
    first = Number(at + 1)
  }

  Dictionary { buckets, entries, long_texts }
}

pub fn Dictionary.size(self) -> Size { @entries.size - 1 }

fn is_short(text: Str) -> Bool { text.size <= max_packed_size }

pub inline fn Dictionary.number_of(self, text: Str) -> Number {
  if not is_short(text) { return @long_texts.get(text) else 0 }

  packed = pack(text)
  var number = @buckets[packed.bucket(@buckets.size)]
  loop {
    entry = @entries[number]
    if entry.packed == packed or number == 0 { return number }
    number = entry.next_in_bucket
  }
}

// One text, in a form that's quick to compare with others.
pub type Needle { text: Text, ends: (u64, u64) }

// A text's first and last bytes, which between them are all of a short one.
inline fn ends_of(bytes: [u8]) -> (u64, u64) {
  size = bytes.size
  if size >= 8 {
    (bytes.load_le64(0), bytes.load_le64(size - 8))
  } else if size >= 4 {
    (bytes.load_le32(0), bytes.load_le32(size - 4))
  } else if size >= 2 {
    (bytes.load_le16(0), bytes[size - 1])
  } else {
    (bytes.first() else 0, 0)
  }
}

pub fn Needle.new(text: Str) -> Needle { Needle { text, ends: ends_of(text) } }

pub inline fn Needle.equals(self, other: Str) -> Bool {
  other.size == @text.size and ends_of(other) == @ends and (is_short(other) or other == @text)
}

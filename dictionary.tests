test "a dictionary finds what a search of its list does" (texts: Set<Text>, other: Text) {
  listed = texts.keys()
  dictionary = Dictionary.new(listed)
  for text in listed + [other] {
    expect dictionary.number_of(text) == (listed.find(text) else -1) + 1
  }
}

// Returns a run of a's of each size up to 20, and each such run with one letter changed.
fn similar_texts() -> List<Text> {
  var texts = List<Text>()
  for size in 0..=20 {
    texts.push("a".repeat(size))
    for at in 0..size {
      for letter in ["b", "\0"] {
        texts.push("a".repeat(at) + letter + "a".repeat(size - at - 1))
      }
    }
  }

  texts
}

test "texts that differ in one byte, or only in size, are told apart" {
  texts = similar_texts()
  dictionary = Dictionary.new(texts)
  for at, text in texts {
    expect dictionary.number_of(text) == at + 1
    needle = Needle.new(text)
    expect texts.filter(other => needle.equals(other)) == [text]
  }
}

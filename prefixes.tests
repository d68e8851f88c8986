// Few letters make for many shared beginnings, and the last two share their first byte.
type Letter = a | b | z | e_acute | e_grave
type Word = List<Letter> where it.size <= 5

fn spell(word: [Letter]) -> Text {
  word.map(letter => ["a", "b", "z", "é", "è"][Int(letter)]).join("")
}

// Lists the prefixes that were found, from the longest.
fn found(texts: [Text], text: Str) -> List<Text> {
  prefixes = Prefixes.new(texts)
  var all = List<Text>(), number = prefixes.longest_of(text)
  while number != 0 {
    all.push(texts[number - 1])
    number = prefixes.shorter_than(number)
  }

  all
}

test "every prefix that a text starts with is found" (first: Word, more: List<Word>, end: Word) {
  texts = Set.of((more + [first]).map(word => spell(word))).keys().sorted()
  for start in texts + [""] {
    text = start + spell(end)
    expect found(texts, text) == texts.filter(prefix => text.starts_with(prefix)).reversed()
  }
}

test "a text that differs where no prefixes fork falls back on a shorter one" {
  texts: List<Text> = ["", "http", "https://a.example", "https://b.example"]
  expect found(texts, "https://b.example/x") == ["https://b.example", "http", ""]
  expect found(texts, each("httpx://b.example", "https://b.exampl", "https://c")) == ["http", ""]
  expect found(texts[1..], each("", "htt", "xttps://a.example")) == []
}

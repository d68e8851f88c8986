import random { Rng }
import system { FakeLog, FakeStdin, FakeStdout }

const catalog: [u8] = embed "catalog.txt"

// Returns the exit code and the output.
fn run(input: [u8]) -> (u8, Text) {
  var stdout = FakeStdout.new()
  code = with Console = edit stdout, Stdin = FakeStdin.new(input), Log = FakeLog.new() { main() }
  (code, stdout.out.utf8_lossy())
}

test "the sample catalog is imported" {
  (code, output) = run(catalog)
  expect code == 0
  expect output.lines() == [
    "t1: Hammer",
    "t1: costs 12.50 euros",
    `t1: "Hits the nail", 5 stars`,
    "t2: is a draft",
    "b1: Flat brush",
    "b1: costs 3.20 euros",
    "skipped 2 of 19 lines",
  ]
}

test "a bad line stops the import" {
  expect run(each("shop\n    section\n", "shop\n section\n", ": text\n")) == (1, "")
}

test "a line that's indented with a tab stops the import" {
  expect run("shop\n\tsection\n\t\titem sku=t1\n\t\t\ttitle: Hammer\n") == (1, "")
}

test "a value may have a colon" {
  expect run("shop\n  section\n    item sku=isbn:0451\n      title: Dune: Part 1\n")
    == (0, "isbn:0451: Dune: Part 1\nskipped 0 of 4 lines\n")
}

test "a value ends at the first space, even inside quotes" {
  expect run("shop\n  section\n    item sku=t1 name=\"Cold draft beer\"\n      title: Beer\n")
    == (0, "t1: is a draft\nskipped 1 of 4 lines\n")
}

// Returns a word that has no colon at its end, where one would begin the line's text.
fn drawn_word(edit rng: Rng) -> Text {
  List.filled_by(rng.below(4), _ => ["a", ":", "=", "/", "é"][rng.below(5)]).join("") + "z"
}

test "an item is imported as it was written, unless its indentation is refused" (seed: u64) {
  var rng = random.new(seed)
  (note, sku) = (drawn_word(edit rng), drawn_word(edit rng))
  title = "{drawn_word(edit rng)}: {drawn_word(edit rng)}"
  var indent = " ".repeat(6)
  is_regular = rng.chance(0.5)
  if not is_regular {
    indent.insert(rng.below(7), ["\t", "\r", "\u{c}"][rng.below(3)])
  }

  input = "shop:\n  section\n    item note={note} sku={sku}\n{indent}title: {title}\n"
  expect run(input)
    == if is_regular { (0, "{sku}: {title}\nskipped 0 of 4 lines\n") } else { (1, "") }
}

test "a rule can test and capture the text of earlier lines" {
  rules = RuleTable<Handler>.new([
    Rule { pattern: "/item/title[before(status)='live'](sku=before(sku))", outcome: :product },
  ])

  input = """
    item
      sku: t1
      status: live
      title: Hammer
    item
      sku: t2
      status: gone
      title: Saw
    item
      sku: t3
        note: This leaves the SKU with no value.
      status: live
      title: Drill
    """

  var importer = Importer { matcher: rules.matcher() }, stdout = FakeStdout.new()
  with Console = edit stdout {
    for line in input.lines() { importer.read_line(line) }
  }

  expect stdout.out.utf8_lossy().lines() == ["t1: Hammer", "(no SKU): Drill"]
}

// An importer that reads a catalog from standard input, and holds one line of it at a time.
//
// The catalog is an outline such as catalog.txt. Each line is a node, indented by two spaces for
// each level, and is written `name key=value …: text`. The format has no quotes, so a value ends at
// the first space.

import io
import pathrules { Match, Matcher, Rule, RuleTable }

type Handler = product | price | reviews | top_review | draft

fn import_rules() -> RuleTable<Handler> {
  RuleTable.new([
    Rule { pattern: "/shop/section//item[@draft](sku=@sku)", outcome: :draft, descendants: :skip },
    Rule { pattern: "/shop/section//item(sku=@sku)/title", outcome: :product },
    Rule { pattern: "/shop/section//item(sku=@sku)/price[@currency='EUR']", outcome: :price },
    Rule {
      pattern: "/shop/section//item/reviews",
      outcome: :reviews,
      descendants: :mode("reviews"),
    },
    Rule {
      pattern: "//item(sku=@sku)//review[1](stars=@stars)/title",
      outcome: :top_review,
      mode: "reviews",
    },
  ])
}

fn handle(winner: Match<Handler>, text: Str) {
  sku = winner.captures.get("sku") else "(no SKU)"
  match winner.outcome {
    :product => Console.print("{sku}: {text}")
    :price => Console.print("{sku}: costs {text} euros")
    :reviews => {}  // This rule only switches the mode.
    :top_review =>
      Console.print("{sku}: \"{text}\", {winner.captures.get("stars") else "no"} stars")
    :draft => Console.print("{sku}: is a draft")
  }
}

data BadLine { number: Int }

BadLine is Shown {
  fn text(self) -> Text {
    "line {@number} is wrongly indented, or has no name, or isn't UTF-8"
  }
}

type Importer {
  matcher: Matcher<Handler>,

  // Whether the innermost open node was marked skippable.
  is_skipping: Bool = false,
  lines: Int = 0,
  skipped_lines: Int = 0,
}

fn Importer.read_line(edit self, bytes: [u8]) {
  @lines += 1
  if bytes.trim().is_empty() { return }

  // A line in a skippable subtree isn't even parsed.
  indent = bytes.skip(0, " ")
  depth = indent / 2
  if @is_skipping and depth >= @matcher.depth() {
    @skipped_lines += 1
    return
  }

  if indent % 2 != 0 or depth > @matcher.depth() or bytes[indent].is_space() {
    fail BadLine { number: @lines }
  }

  while @matcher.depth() > depth { @matcher.close() }

  (head, text) = cut_at_text(bytes.utf8() else fail BadLine { number: @lines })
  words = head.words().list()
  name = words.first() else fail BadLine { number: @lines }
  decision = @matcher.open(name, words[1..].map(attribute))
  if decision.winner is some(winner) { handle(winner, text.trim()) }

  // This lets a pattern test or capture the text from a later sibling, as `before(title)` would.
  @matcher.text(text.trim())
  @is_skipping = not decision.descend
}

// The text follows the first colon that ends a word. Any before that is part of a name or a value.
fn cut_at_text(line: Str) -> (Str, Str) {
  for at, byte in line.bytes {
    if byte == ':' and (line.get(at + 1) else ' ').is_space() {
      return (line[..at], line[at + 1..])
    }
  }

  (line, "")
}

fn attribute(field: Str) -> (Str, Str) {
  (key, value) = field.cut('=')
  (key, value else "")
}

fn main() {
  var importer = Importer { matcher: import_rules().matcher() }
  io.each_stdin_line(line => importer.read_line(line))
  Console.print("skipped {importer.skipped_lines} of {importer.lines} lines")
}

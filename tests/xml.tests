// Reads the documents of example tests, which are written as XML.

import ../pathrules { LocatingMatcher, Match, Matcher, Rule, RuleTable }

pub fn rule(pattern: Str) -> Rule<Int> { Rule { pattern, outcome: 0 } }

// What a node got as it opened. The winner is written as "rule name=value …", or as "-".
pub data Answer { name: Text, winner: Text, descend: Bool, location: Text }

pub fn Answer.has_winner(self) -> Bool { @winner != "-" }

fn describe(winner: Match<Int>?) -> Text {
  found = winner else return "-"
  "{found.rule}" + found.captures.map((name, value) => " {name}={value}").join("")
}

// Sends each event to both kinds of matcher, which have to agree.
type Reader {
  plain: Matcher<Int>,
  locating: LocatingMatcher<Int>,
  skips: Bool,
  answers: List<Answer> = [],

  // The open nodes, apart from those that are left out, and how many of those there are.
  open_nodes: List<Answer> = [],
  left_out: Int = 0,
}

fn Reader.is_skipping(self) -> Bool { @skips and @open_nodes.last()?.descend == false }

fn Reader.open(edit self, name: Str, attributes: [(Str, Str)]) {
  if @is_skipping() {
    @left_out += 1
    return
  }

  decision = @plain.open(name, attributes)
  expect @locating.open(name, attributes) == decision
  location = @locating.location() else panic("an open node has no location")
  answer = Answer { name, winner: describe(decision.winner), descend: decision.descend, location }
  @open_nodes.push(answer)
  @answers.push(answer)
}

fn Reader.text(edit self, piece: Str) {
  if @is_skipping() { return }

  @plain.text(piece)
  @locating.text(piece)
}

fn Reader.close(edit self) {
  if @left_out > 0 {
    @left_out -= 1
    return
  }

  // Nothing inside a node changes its winner.
  expect @open_nodes.pop()?.winner == describe(@plain.winner())
  @plain.close()
  @locating.close()
}

// Reads text such as `a="1" b="2 3"`.
fn attributes_in(text: Str) -> List<(Str, Str)> {
  parts = text.split('"').list()
  List.filled_by(
    parts.size / 2,
    at => (parts[2 * at].trim_chars(ascii_set(" =")), parts[2 * at + 1]),
  )
}

fn answers_to(rules: [Rule<Int>], xml: Str, skips: Bool) -> List<Answer> {
  table = RuleTable.new(copy rules)
  var reader = Reader { plain: table.matcher(), locating: table.locating_matcher(), skips }
  for part in xml.split('<').list()[1..] {
    (tag, text) = part.cut('>')
    if not tag.starts_with("/") {
      (name, attributes) = tag.trim_suffix("/").cut(' ')
      reader.open(name, attributes_in(attributes else ""))
    }

    if tag.starts_with("/") or tag.ends_with("/") { reader.close() }
    if text is some(pieces) and pieces != "" {
      for piece in pieces.split('|') { reader.text(piece) }
    }
  }

  reader.answers
}

// Reads all of a document, and checks that leaving out what's skippable finds the same winners. A |
// cuts text into pieces.
pub fn read(rules: [Rule<Int>], xml: Str) -> List<Answer> {
  answers = answers_to(rules, xml, skips: false)
  expect answers_to(rules, xml, skips: true).filter(answer => answer.has_winner())
    == answers.filter(answer => answer.has_winner())
  answers
}

pub fn winners_of(name: Str, answers: [Answer]) -> List<Text> {
  answers.filter(answer => answer.name == name).map(answer => answer.winner)
}

pub fn descends_of(name: Str, answers: [Answer]) -> List<Bool> {
  answers.filter(answer => answer.name == name).map(answer => answer.descend)
}

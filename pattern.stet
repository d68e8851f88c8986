// Reads a pattern's text, such as `/shop//item`, into the moves that the automaton makes for it.

import scan { Scanner }
import unicode
import ./attribute { ValueTest, Comparison, Subject }
import ./gates { Gate }

// A step of a pattern is one or more moves. `//item` is `any_depth` and then `child("item")`.
pub type Move =
  | any_depth  // Passes over any number of levels, including none.
  | child(Text)
  | any_child
  | value(ValueTest)
  | position(Positions)
  | capture(Capture)  // Every node passes this, even one that has nothing to capture.
  | gate(Gate)        // Only rewriting.stet makes this, and every node passes it too.

pub spec fn goes_down(move: Move) -> Bool { move is :child(_) | :any_child }

// A pattern begins with a step, and `any_depth` is only ever the beginning of one.
pub spec fn are_whole_steps(moves: [Move]) -> Bool {
  moves.size > 0 and (moves[0] is :any_depth or goes_down(moves[0])) and every at in 0..moves.size {
    if moves[at] is :any_depth { at + 1 < moves.size and goes_down(moves[at + 1]) }
  }
}

pub spec fn has_no_gate(moves: [Move]) -> Bool {
  every move in moves { move is not :gate(_) }
}

pub data Capture { name: Text, source: Source }
pub type Source = value(Subject) | node_name | position

// The name of the sibling whose value a move reads, if it reads one.
pub fn sibling_read_by(move: Move) -> Str? {
  match move {
    :value(ValueTest { subject: :before(name), .. }) => name
    :capture(Capture { source: :value(:before(name)), .. }) => name
    else => none
  }
}

// Counts from 1, among the siblings that passed the earlier moves of the same step.
pub data Positions { first: Int, last: Int? } where 1 <= first <= (last else first)

pub fn Positions.has(self, position: Int) -> Bool {
  position >= @first and not (@last is some(last) and position > last)
}

// The offset is in bytes, from the start of the pattern.
pub data SyntaxError { offset: Size, message: Text }

// Even punctuation that patterns don't use ends a name, so that XPath's `a|b` is refused, and not
// read as a name that never matches.
const name_ends = ascii_set_where(c => {
  not (c is 'a'..='z' | 'A'..='Z' | '0'..='9' | '_' | '-' | '.' | ':')
})

const digits = ascii_set("0123456789")

pub fn parse(text: Str) -> List<Move> fails SyntaxError {
  claim never panics
  claim terminates
  claim if succeeds { are_whole_steps(result) and has_no_gate(result) }

  var input = scan.new(text.trim_end()), moves = List<Move>(), captured = Set<Text>()
  if not input.eat_token("/") {
    fail error_at(input.offset(), "a pattern starts with / or //")
  }

  loop {
    decreases input.remaining()

    read_step(edit input, edit moves, edit captured)
    if input.is_at_end() { return moves }
    expect_token(edit input, "/")
  }
}

// Reads what follows a step's first slash. `captured` has the names of the captures so far.
fn read_step(edit input: Scanner, edit moves: List<Move>, edit captured: Set<Text>) {
  proved require moves.is_empty() or are_whole_steps(moves)
  claim input.remaining() <= old input.remaining()
  claim if succeeds { are_whole_steps(moves) }
  claim if has_no_gate(old moves) { has_no_gate(moves) }

  if input.eat("/") { moves.push(:any_depth) }
  moves.push(if input.eat_token("*") { :any_child } else { :child(read_name(edit input)) })

  loop {
    invariant input.remaining() <= old input.remaining() and are_whole_steps(moves)
    decreases input.remaining()

    if input.eat_token("[") {
      moves.push(read_filter(edit input))
      expect_token(edit input, "]")
    } else if input.eat_token("(") {
      read_captures(edit input, edit moves, edit captured)
      expect_token(edit input, ")")
    } else {
      return
    }
  }
}

fn read_captures(edit input: Scanner, edit moves: List<Move>, edit captured: Set<Text>) {
  proved require are_whole_steps(moves)
  claim input.remaining() <= old input.remaining() and are_whole_steps(moves)
  claim if has_no_gate(old moves) { has_no_gate(moves) }

  loop {
    decreases input.remaining()

    moves.push(:capture(read_capture(edit input, edit captured)))
    if not input.eat_token(",") { return }
  }
}

fn read_capture(edit input: Scanner, edit captured: Set<Text>) -> Capture {
  claim input.remaining() <= old input.remaining()

  _ = input.skip_to_token()
  start = input.offset()
  name = read_name(edit input)
  if captured.has(name) { fail error_at(start, "two captures have this name") }
  captured.add(name)
  expect_token(edit input, "=")
  Capture { name, source: read_source(edit input) }
}

fn read_source(edit input: Scanner) -> Source {
  if read_subject(edit input) is some(subject) { return :value(subject) }
  if input.eat_token("name()") { return :node_name }
  if input.eat_token("position()") { return :position }
  fail error_at(input.offset(), "expected @attribute, before(name), name() or position()")
}

fn read_subject(edit input: Scanner) -> Subject? {
  if input.eat_token("@") { return :attribute(read_name(edit input)) }
  if not input.eat_token("before") { return none }

  expect_token(edit input, "(")
  name = read_name(edit input)
  expect_token(edit input, ")")
  :before(name)
}

fn read_filter(edit input: Scanner) -> Move {
  claim input.remaining() <= old input.remaining()
  claim if succeeds { result is :value(_) | :position(_) }

  next = input.skip_to_token()
  if next is some('0'..='9') { return :position(read_positions(edit input)) }
  if next == '@' or input.rest.starts_with("not") or input.rest.starts_with("before") {
    return :value(read_value_test(edit input))
  }

  if input.rest.starts_with("last()") {
    fail error_at(input.offset(), "last() isn't known yet when a node opens")
  }

  fail error_at(input.offset(), "expected @attribute, before(name) or a position")
}

fn read_positions(edit input: Scanner) -> Positions {
  start = input.offset()
  first = read_number(edit input)
  if first < 1 { fail error_at(start, "positions count from 1") }
  if not input.eat_token("..") { return Positions { first, last: first } }
  if input.skip_to_token() is not some('0'..='9') { return Positions { first, last: none } }

  last = read_number(edit input)
  if last < first { fail error_at(start, "this range has no positions") }
  Positions { first, last }
}

fn read_number(edit input: Scanner) -> Int {
  start = input.offset()
  input.eat_while(digits).to_int() else fail error_at(start, "this position is too large")
}

fn read_value_test(edit input: Scanner) -> ValueTest {
  is_negated = input.eat_token("not")
  if is_negated { expect_token(edit input, "(") }
  subject = read_subject(edit input)
    else fail error_at(input.offset(), "expected @attribute or before(name)")
  comparison = read_comparison(edit input)
  if is_negated { expect_token(edit input, ")") }
  ValueTest { subject, comparison, is_negated }
}

fn read_comparison(edit input: Scanner) -> Comparison {
  if input.eat_token("=") { return :equals(read_quoted(edit input)) }
  if input.eat_token("!=") { return :differs(read_quoted(edit input)) }
  if input.eat_token("^=") { return :starts_with(read_quoted(edit input)) }
  if input.eat_token("~=") { return :has_word(read_word(edit input)) }
  :exists
}

// Anything but one word would silently match nothing.
fn read_word(edit input: Scanner) -> Text {
  start = input.offset()
  text = read_quoted(edit input)
  if text.words().get(0) != text { fail error_at(start, "~= takes exactly one word") }
  text
}

fn read_name(edit input: Scanner) -> Text {
  if input.skip_to_token() is some('\'' | '"') { return read_quoted(edit input) }

  start = input.offset()
  name = input.eat_until_one_of(name_ends)
  if name.is_empty() { fail error_at(start, "expected a name") }
  for (at, c) in unicode.char_indices(name) {
    if Int(c) >= 0x80 and not is_for_names(c) {
      code = Int(c).hex(4).upper_ascii()
      fail error_at(start + at, "U+{code} can only be in a name that's in quotes")
    }
  }

  if is_axis(name) {
    fail error_at(start, "XPath's axes aren't supported, so put this in quotes if it's a name")
  }

  name
}

// Writes a name as a pattern has it, which is in quotes only if `read_name` needs them.
pub fn name_text(name: Str) -> Text {
  needs_quotes = name.is_empty()
    or name.find_in(name_ends) is not none
    or name.chars.any(c => Int(c) >= 0x80 and not is_for_names(c))
    or is_axis(name)
  if needs_quotes { "'{name.replace("'", "''")}'" } else { name }
}

fn is_axis(name: Str) -> Bool { name == "." or name == ".." or name.contains("::") }

// A letter, a mark or a number that can be seen. Anything else, such as a no-break space or a curly
// quote, has more likely been pasted in by mistake, and would make a name that never matches.
fn is_for_names(c: Char) -> Bool {
  unicode.category(c).label[0] is 'L' | 'M' | 'N' and not unicode.is_default_ignorable(c)
}

// Inside the quotes, the quote is written twice to stand for itself.
fn read_quoted(edit input: Scanner) -> Text {
  claim input.remaining() <= old input.remaining()

  quote = if input.skip_to_token() == '"' { "\"" } else { "'" }
  start = input.offset()
  if not input.eat(quote) { fail error_at(start, "expected a value in quotes") }

  var text = ""
  loop {
    text.add(input.eat_until_text(quote))
    if not input.eat(quote) { fail error_at(start, "this quote is never closed") }
    if not input.eat(quote) { return text }
    text.add(quote)
  }
}

fn expect_token(edit input: Scanner, token: Str) {
  if not input.eat_token(token) { fail error_at(input.offset(), "expected {token}") }
}

fn error_at(offset: Size, message: Str) -> SyntaxError { SyntaxError { offset, message } }

import unicode

// Returns the offset and the message with which a pattern is refused.
fn refusal(text: Str) -> Text {
  _ = parse(text) catch e { return "{e.offset}: {e.message}" }
  "accepted"
}

test "child steps, any-depth steps and wildcards" {
  expect parse("/shop/item") == [:child("shop"), :child("item")]
  expect parse("//item/*") == [:any_depth, :child("item"), :any_child]
  expect parse(" /a // * ") == [:child("a"), :any_depth, :any_child]
}

test "a name may have a prefix, digits and letters of any script" {
  expect parse("/dc:title/0/größe/a-b_c.d")
    == [:child("dc:title"), :child("0"), :child("größe"), :child("a-b_c.d")]
}

test "any name can be written in quotes" (name: Text) {
  expect parse("/'{name.replace("'", "''")}'") == [:child(name)]
  expect parse("/\"{name.replace("\"", "\"\"")}\"") == [:child(name)]
}

test "a star in quotes is a name" { expect parse("/'*'/''") == [:child("*"), :child("")] }

fn expect_written_plainly(name: Str) {
  expect parse("/{name_text(name)}") == [:child(name)]
  can_be_bare = (parse("/{name}") == [:child(name)]) catch _ { false }
  expect (name_text(name) == name) == can_be_bare
}

test "a name is read back as it was written, and has quotes only if it needs them" (name: Text) {
  expect_written_plainly(name)
}

test "each name of one or two ASCII characters is read back, and has no needless quotes" {
  for first in 0..0x80 {
    expect_written_plainly("{Char(u8(first))}")
    for second in 0..0x80 {
      expect_written_plainly("{Char(u8(first))}{Char(u8(second))}")
    }
  }
}

test "a broken step is refused, with its place" {
  expect refusal("") == "0: a pattern starts with / or //"
  expect refusal("item") == "0: a pattern starts with / or //"
  expect refusal("/") == "1: expected a name"
  expect refusal("/a/") == "3: expected a name"
  expect refusal("/a///b") == "4: expected a name"
  expect refusal("/a b") == "3: expected /"
  expect refusal("/a/'b") == "3: this quote is never closed"
}

test "XPath that means something else here is refused" {
  expect refusal("/a|/b") == "2: expected /"
  expect refusal("/a/text()") == "8: expected a name"
  expect refusal("/a/@id") == "3: expected a name"
  expect refusal("/dc:*") == "4: expected /"
  expect refusal("/a/{each(".", "..", "parent::b")}")
    == "3: XPath's axes aren't supported, so put this in quotes if it's a name"
}

test "a pasted pattern's no-break spaces and curly quotes are refused" {
  expect refusal("/shop/item\u{a0}") == "10: U+00A0 can only be in a name that's in quotes"
  expect refusal("/shop/\u{2018}item\u{2019}") == "6: U+2018 can only be in a name that's in quotes"
  expect refusal("//a[@x\u{2260}y]") == "6: U+2260 can only be in a name that's in quotes"
}

// The places where a pattern has a name, each with a % for it.
const name_places: List<Text> = ["/%", "/%/b", "/a[@%]", "/a[not(@%='1')]", "/a(%=@x)", "/a(x=@%)"]

// A reader would take such a character for syntax, or wouldn't see it at all.
fn is_unlike_a_letter(c: Char) -> Bool {
  c.is_space()
    or unicode.is_punctuation_or_symbol(c)
    or unicode.is_default_ignorable(c)
    or not unicode.is_printable(c)
}

test "outside ASCII, an unquoted name has any letter, mark or number, and nothing else" {
  for code in 0x80..=0x10ffff {
    c = Char.of(u32(code)) else continue
    place = name_places[code % name_places.size]
    is_accepted = refusal(place.replace("%", "a{c}b")) == "accepted"
    expect (c, is_accepted) == (c, not is_unlike_a_letter(c))
    expect (c, name_text("a{c}b").starts_with("'")) == (c, not is_accepted)
  }
}

test "attribute tests follow their step, in order" {
  expect parse(`/a[@id] [ not ( @'b c' != "]" ) ]/*`) == [
    :child("a"),
    :value(ValueTest { subject: :attribute("id"), comparison: :exists }),
    :value(ValueTest { subject: :attribute("b c"), comparison: :differs("]"), is_negated: true }),
    :any_child,
  ]
}

test "a broken attribute test is refused" {
  expect refusal("/a[b]") == "3: expected @attribute, before(name) or a position"
  expect refusal("/a[@]") == "4: expected a name"
  expect refusal("/a[@b") == "5: expected ]"
  expect refusal("/a[@b=1]") == "6: expected a value in quotes"
  expect refusal("/a[@b>'1']") == "5: expected ]"
  expect refusal("/a[@b and @c]") == "6: expected ]"
  expect refusal("/a[not @b]") == "7: expected ("
  expect refusal("/a[not(@b]") == "9: expected )"
  expect refusal("/[@b]") == "1: expected a name"
}

test "a word test that could never pass is refused" {
  expect refusal("/a[@x~='{each("2 1", "", " 1")}']") == "7: ~= takes exactly one word"
}

test "a position is a number or a range" {
  expect parse("/a[3][ 2 .. 5 ][4..]") == [
    :child("a"),
    :position(Positions { first: 3, last: 3 }),
    :position(Positions { first: 2, last: 5 }),
    :position(Positions { first: 4, last: none }),
  ]
}

test "a position that no node could be known to have is refused" {
  expect refusal(each("/a[0]", "/a[0..2]")) == "3: positions count from 1"
  expect refusal("/a[3..2]") == "3: this range has no positions"
  expect refusal("/a[-1]") == "3: expected @attribute, before(name) or a position"
  expect refusal("/a[last()]") == "3: last() isn't known yet when a node opens"
  expect refusal("/a[1..9223372036854775808]") == "6: this position is too large"
  expect refusal("/a[1.5]") == "4: expected ]"
}

test "captures go among a step's tests" {
  expect parse("/*(tag=name(), id = @xml:id)[1](n=position())") == [
    :any_child,
    :capture(Capture { name: "tag", source: :node_name }),
    :capture(Capture { name: "id", source: :value(:attribute("xml:id")) }),
    :position(Positions { first: 1, last: 1 }),
    :capture(Capture { name: "n", source: :position }),
  ]
}

test "a broken capture is refused" {
  expect refusal("/a(x)") == "4: expected ="
  expect refusal("/a(x=id)") == "5: expected @attribute, before(name), name() or position()"
  expect refusal("/a(x=@id,)") == "9: expected a name"
  expect refusal("/a(x=@id") == "8: expected )"
  expect refusal("/a(x=@id)/b( x=@id)") == "13: two captures have this name"
}

test "a capture can be of an earlier sibling" {
  expect parse("/before(x=before(b), y = before ( 'c d' ))") == [
    :child("before"),
    :capture(Capture { name: "x", source: :value(:before("b")) }),
    :capture(Capture { name: "y", source: :value(:before("c d")) }),
  ]
}

test "a capture's before takes one name" {
  expect refusal("/a(x=before({each("", "*", "@b")}))") == "12: expected a name"
  expect refusal("/a(x=before(b{each("/c", ",c", "[1]")}))") == "13: expected )"
  expect refusal("/a(x=before)") == "11: expected ("
  expect refusal("//a(x=@x, x=before(b))") == "10: two captures have this name"
}

test "a test can be of an earlier sibling" {
  expect parse("/a[before('first name')][not(before(b)^='x')]") == [
    :child("a"),
    :value(ValueTest { subject: :before("first name"), comparison: :exists }),
    :value(ValueTest { subject: :before("b"), comparison: :starts_with("x"), is_negated: true }),
  ]
}

test "a test's before takes one name, and a child can't be tested" {
  expect refusal("//a[before({each("", "*", "@b")})]") == "11: expected a name"
  expect refusal("//a[before(b/c)]") == "12: expected )"
  expect refusal("//a[before(b)~='x y']") == "15: ~= takes exactly one word"
  expect refusal("//a[b='1']") == "4: expected @attribute, before(name) or a position"
  expect refusal("//a[before='1']") == "10: expected ("
  expect refusal("//a[not(b)]") == "8: expected @attribute or before(name)"
}

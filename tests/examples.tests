// Examples of rules that are easy to miss, on documents that are written as XML.

import ../pathrules { Rule }
import ./xml { Answer, descends_of, read, rule, winners_of }

fn winners_in(rules: [Rule<Int>], document: Str) -> List<Text> {
  read(rules, document).map(answer => answer.winner)
}

// Reads a `v` whose children need the words x and y, in its attribute or earlier sibling `k`.
fn read_with_words(subject: Str, value: Str) -> List<Answer> {
  start = if subject == "@k" { "<k/><v k=\"{value}\">" } else { "<k>{value}</k><v>" }
  read([rule("/v[{subject}~='x']/a"), rule("/v[{subject}~='y']/b")], "{start}<a/><b/></v>")
}

test "a value of any size has its words found, and a no-break space doesn't separate them" {
  (subject, size) = (each("before(k)", "@k"), each(128, 129, 1024, 1025))
  spaced = read_with_words(subject, "z".repeat(size - 4) + " y x")
  expect winners_of("a", spaced) == ["0"] and winners_of("b", spaced) == ["1"]

  joined = read_with_words(subject, "z".repeat(size - 5) + " y\u{a0}x")
  expect winners_of("a", joined) == ["-"] and winners_of("b", joined) == ["-"]
  expect descends_of("v", joined) == [false]
}

test "a node that switches the mode makes the captures of each of the new mode's rules" {
  var rules: List<Rule<Int>> = [
    Rule { ..rule("/r"), descendants: :mode("a") },
    Rule { ..rule("/r/f"), mode: "a", descendants: :mode("b") },
  ]

  for n in 0..12 { rules.push(Rule { ..rule("/r/f(c=@a{n})/v{n}"), mode: "b" }) }
  expect winners_in(rules, `<r><f a0="p" a11="q"><v0/><v11/><v10/></f></r>`)
    == ["0", "1", "2 c=p", "13 c=q", "12"]
}

test "a missing attribute passes a block list of nots, however many attributes the step tests" {
  var rules = List.filled_by(12, n => rule("/f[@a{n}]/v"))
  operator = each("=", "^=", "~=")
  rules += [
    Rule { ..rule("/f[not(@s{operator}'x')][not(@s{operator}'y')]/v"), descendants: :mode("m") },
    Rule { ..rule("//other"), mode: "m" },
  ]

  expect winners_of("v", read(rules, `<f><v/></f><f s="y"><v/></f>`)) == ["12", "-"]
}

test "a step whose tests contradict each other is descended for, and never matches" {
  answers = read([rule("/a/b[@x='1'][@x='2']")], `<a><b x="1"/><b x="2"/><b x="1" x="2"/></a>`)
  expect descends_of("a", answers) == [true]
  expect winners_of("b", answers) == ["-", "-", "-"]
}

test "a position that's captured after a position test counts only the siblings that passed" {
  rows = "<row/>".repeat(4)
  expect winners_in([rule("/row[3](n=position())")], rows) == ["-", "-", "0 n=1", "-"]
  expect winners_in([rule("/row(n=position())[3]")], rows) == ["-", "-", "0 n=3", "-"]
}

test "names are compared byte for byte" {
  roots = "<caf\u{e9}/><cafe\u{301}/><dc:title/><Title/><title/>"
  expect winners_in([rule("/caf\u{e9}"), rule("/title")], roots) == ["0", "-", "-", "-", "1"]
}

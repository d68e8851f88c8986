// Examples of `before`, on documents that are written as XML.

import ../pathrules { Rule }
import ./xml { descends_of, read, rule, winners_of }

test "the nearest earlier sibling with the name counts, even if it has no value" {
  answers = read(
    [rule("/dict/string(k=before(key))")],
    "<dict><string/><key>A</key><string/><string/><key>B</key><x><key>C</key></x><string/>"
      + "<key/><string/><key>D<b/>E</key><string/></dict>",
  )

  expect winners_of("string", answers) == ["0", "0 k=A", "0 k=A", "0 k=B", "0 k=", "0"]
  expect descends_of("x", answers) == [false]
  expect descends_of("key", answers) == [true, true, false, true, true]
}

test "roots are siblings, and text between them is ignored" {
  answers = read([rule("/n(prev=before(n))")], "<n>1</n>x<n>2</n><n>3</n>")
  expect winners_of("n", answers) == ["0", "0 prev=1", "0 prev=2"]
}

test "a value is its pieces joined, with nothing trimmed" {
  answers = read([rule("/v(k=before(k))")], "<k> é||\n|b </k>x<v/>")
  expect winners_of("v", answers) == ["0 k= é\nb "]
}

test "a value is read for each of many rules in a mode that can no longer be entered" {
  var rules: List<Rule<Int>> = [
    Rule { ..rule("/p"), descendants: :mode("m") },
    Rule { ..rule("/q"), descendants: :mode("other") },
    Rule { ..rule("/p/f/x"), mode: "m" },
  ]

  for n in 0..20 {
    rules.push(Rule { ..rule("//f(c=@a{n})/v[before(k{n})]"), mode: "other" })
  }

  name = "k{each(0..=20)}"
  expect descends_of(name, read(rules, "<p><f><{name}/></f></p>")) == [name != "k20"]
}

test "a value is read though its node's rule skips, and whichever mode reads it" {
  answers = read(
    [
      Rule { ..rule("/p/sku"), descendants: :skip },
      Rule { ..rule("/p/offers"), descendants: :mode("m") },
      Rule { ..rule("/p/*(sku=before(sku))//price"), mode: "m" },
    ],
    "<p><sku>t1</sku><offers><o><price/></o></offers><sku><price/></sku>"
      + "<offers><price/></offers></p>",
  )

  expect winners_of("sku", answers) == ["0", "0"]
  expect descends_of("sku", answers) == [true, true]
  expect winners_of("price", answers) == ["2 sku=t1", "-", "2"]
}

test "inside a skippable node, no value is worth descending for" {
  answers = read(
    [Rule { ..rule("/a"), descendants: :skip }, rule("//v(k=before(k))")],
    "<a><k>1</k><v/></a><b><k>2</k><v/></b>",
  )

  expect descends_of("k", answers) == [false, true]
  expect winners_of("v", answers) == ["-", "1 k=2"]
}

test "each ancestor has its own earlier siblings, and a later one isn't seen" {
  answers = read(
    [rule("//item/parts(id=before(id))//price")],
    "<item><id>A</id><parts><item><id>B</id><parts><price/></parts></item>"
      + "<item><parts><price/></parts><id>C</id></item><price/></parts></item>",
  )

  expect winners_of("price", answers) == ["0 id=B", "0", "0 id=A"]
}

test "inside not, a test passes if its field comes later" {
  answers =
    read([rule("/price[not(before(status)='gone')]")], "<price/><status>gone</status><price/>")
  expect winners_of("price", answers) == ["0", "-"]
}

test "a node can still be named before" {
  expect winners_of("before", read([rule("/a/before(x=@y)")], `<a><before y="1"/></a>`))
    == ["0 x=1"]
}

test "a page's revisions are skipped or read by its earlier fields" {
  answers = read(
    [rule("/wiki/page/revision[before(ns)='0'](title=before(title))/text")],
    "<wiki><page><title>{each("Ant", "A||nt")}</title><ns>0</ns><id>7</id>"
      + "<revision><text/></revision></page>"
      + "<page><title>Talk:Ant</title><ns>1</ns><revision><text/></revision></page>"
      + "<page><revision><text/></revision></page></wiki>",
  )

  expect winners_of("text", answers) == ["0 title=Ant", "-", "-"]
  expect answers.count(answer => answer.has_winner()) == 1
  expect descends_of("revision", answers) == [true, false, false]
  for answer in answers.filter(answer => answer.name != "revision") {
    expect answer.descend == ["wiki", "page", "title", "ns"].has(answer.name)
  }
}

// Lists the `v`s that match a step, from 1.
fn matching(tests: Str) -> List<Int> {
  answers = read([rule("/r/v{tests}")], `<r><v k="a b"/><k>a b</k><v/><k> a b</k><v/></r>`)
  [1, 2, 3].filter(number => winners_of("v", answers)[number - 1] == "0")
}

test "each kind of test can be of a sibling's value" {
  expect matching("[before(k)]") == [2, 3]
  expect matching("[before(k)='a b']") == [2]
  expect matching("[before(k)!='a b']") == [3]
  expect matching("[before(k)^='a']") == [2]
  expect matching("[before(k)~='b']") == [2, 3]
  expect matching("[not(before(k)='a b')]") == [1, 3]
}

test "a position counts the siblings that passed the tests of values before it" {
  expect matching("[before(k)][2]") == [3]
  expect matching("[2][before(k)]") == [2]
}

test "an attribute and a sibling of one name aren't mistaken for each other" {
  expect matching("[@k='a b'][not(before(k))]") == [1]

  answers = read(
    [rule("/v[@k='1']"), rule("/v[before(k)='1']"), rule("/v[before(k)='2']"), rule("/v[@k='2']")],
    `<v k="2"/><k>1</k><v k="2"/><k>2</k><v/><v k="1"/>`,
  )

  expect winners_of("v", answers) == ["3", "1", "2", "0"]
}

// A made-up supplier's catalog, and the rules for importing it. It's the same on every run.

import pathrules { Descendants, Rule }
import random { Rng }

// What the catalog is streamed to.
pub trait Reader {
  // Returns whether to send what's inside the node.
  open(edit self, name: Str, attributes: [(Str, Str)]) -> Bool
  close(edit self)
}

fn list_of(words: Str) -> List<Text> { words.words().map(word => copy word) }

const details = list_of("""
  sku ean mpn brand manufacturer model series color material weight width height depth volume origin
  warranty stock availability leadtime condition taxclass hazard packaging pallet unit minimum
  multiple launched discontinued replacement rating reviews keywords season gender age voltage power
  energyclass certificate recycling battery customs shipping returns supplier warehouse shelf notes
  customsTariffNumber url
  """)

const markup = list_of("p b i em strong span ul li a table tr td h2 sub sup code br div small u")
const languages = list_of("en de fr es it nl pl sv")
const currencies = list_of("EUR USD GBP CHF")
const field_names = List.filled_by(60, n => "{details[n % 50]}_{n}")
const feature_codes = List.filled_by(160, n => "EF{(n * 137 + 11).zero_pad(6)}")
const hosts = List.filled_by(30, n => "https://{markup[n % 20]}{n}.cdn.example.com/")
const links = List.filled_by(240, n => "{hosts[n % 30]}media/{n * 7919}/large.jpg")
const styles = List.filled_by(32, n => "{details[n]}-note")

const classes = List.filled_by(1000, n => {
  [styles[n % 32], styles[n / 7 % 32], styles[n / 31 % 32]][..1 + n % 3].join(" ")
})

// Each rule's outcome is its position.
pub fn rules() -> List<Rule<Int>> {
  var rules = List<Rule<Int>>()
  product = "/catalog//category(category=@id)/product(product=@id)"
  add(edit rules, "/catalog//category(category=@id)")
  add(edit rules, product)
  add(edit rules, "{product}[@status='draft']", rank: 9, descendants: :skip)
  add(edit rules, "{product}/audit", descendants: :skip)
  add(edit rules, "{product}/description", descendants: :mode("markup"))
  add(edit rules, "{product}/titles/title(lang=@lang)", rank: -1)
  add(edit rules, "{product}/variants/variant(n=position())")
  add(edit rules, "{product}/media/link[1]", rank: 1)
  add(edit rules, "{product}/features/feature[1..2]", rank: -1)
  for name in details[..46] { add(edit rules, "{product}//{name}") }
  for lang in languages[..6] { add(edit rules, "{product}/titles/title[@lang='{lang}']") }
  for name in field_names { add(edit rules, "{product}/fields/field[@name='{name}']") }
  for code in feature_codes[..90] { add(edit rules, "{product}//feature[@code='{code}']") }
  for currency in currencies {
    add(edit rules, "{product}//variant(sku=@sku)/price[@currency='{currency}']")
  }

  for host in hosts[..25] { add(edit rules, "{product}/media/link[@href^='{host}']") }

  inside = "{product}/description/"
  add(edit rules, "{inside}/li(n=position())", mode: "markup")
  for name in markup[..14] { add(edit rules, "{inside}/{name}", mode: "markup") }
  for style in styles[..25] {
    add(edit rules, "{inside}/*[@class~='{style}']", rank: 1, mode: "markup")
  }

  rules
}

fn add(
  edit rules: List<Rule<Int>>,
  pattern: Str,
  rank: Int = 0,
  mode: Str = "default",
  take descendants: Descendants = :same_mode,
) {
  rules.push(Rule { pattern, outcome: rules.size, rank, mode, descendants })
}

// Streams a catalog that has 1,000 innermost categories. A product has about 60 nodes.
pub fn stream<R: Reader>(edit reader: R, products: Int) {
  var supplier = Supplier { rng: random.new(1) }
  if reader.open("catalog", [("version", "2")]) { supplier.categories(edit reader, 3, products) }
  reader.close()
}

type Supplier { rng: Rng, last_id: Int = 0, id: Text = "" }

fn Supplier.next_id(edit self, letter: Str) {
  @last_id += 1
  @id.clear()
  @id.add("{letter}{@last_id}")
}

fn pick(edit rng: Rng, choices: [Text]) -> Str {
  from choices

  choices[rng.below(choices.size)]
}

fn leaf<R: Reader>(edit reader: R, name: Str, attributes: [(Str, Str)] = []) {
  _ = reader.open(name, attributes)
  reader.close()
}

// allow(may-not-terminate): each call has one level fewer
fn Supplier.categories<R: Reader>(edit self, edit reader: R, levels: Int, products: Int) {
  if levels <= 0 {
    for _ in 0..products { @product(edit reader) }
    return
  }

  for n in 0..min(products, 10) {
    @next_id("C")
    if reader.open("category", [("id", @id[..])]) {
      @categories(edit reader, levels - 1, (products + 9 - n) / 10)
    }

    reader.close()
  }
}

fn Supplier.product<R: Reader>(edit self, edit reader: R) {
  @next_id("P")
  status: Str = if @rng.below(25) == 0 { "draft" } else { "active" }
  if reader.open("product", [("id", @id[..]), ("status", status)]) { @parts(edit reader) }
  reader.close()
}

fn Supplier.parts<R: Reader>(edit self, edit reader: R) {
  for _ in 0..6 { leaf(edit reader, pick(edit @rng, details)) }
  if reader.open("titles", []) {
    for lang in languages[@rng.below(5)..][..4] { leaf(edit reader, "title", [("lang", lang[..])]) }
  }

  reader.close()
  if reader.open("fields", []) {
    for _ in 0..10 {
      leaf(edit reader, "field", [("name", pick(edit @rng, field_names)), ("type", "text")])
    }
  }

  reader.close()
  if reader.open("features", []) {
    for _ in 0..10 {
      leaf(edit reader, "feature", [("unit", "mm"), ("code", pick(edit @rng, feature_codes))])
    }
  }

  reader.close()
  if reader.open("variants", []) {
    for _ in 0..1 + @rng.below(3) { @variant(edit reader) }
  }

  reader.close()
  if reader.open("media", []) {
    for _ in 0..3 {
      leaf(edit reader, "link", [("href", pick(edit @rng, links))])
    }
  }

  reader.close()
  if reader.open("description", [("lang", "en")]) {
    for _ in 0..3 { @markup_node(edit reader, 5) }
  }

  reader.close()
  if reader.open("audit", []) {
    for _ in 0..4 {
      leaf(edit reader, "change", [("by", "import"), ("at", "2027-01-07")])
    }
  }

  reader.close()
}

fn Supplier.variant<R: Reader>(edit self, edit reader: R) {
  @next_id("V")
  if reader.open("variant", [("sku", @id[..])]) {
    for _ in 0..2 {
      leaf(edit reader, "price", [("currency", pick(edit @rng, currencies))])
    }
  }

  reader.close()
}

// allow(may-not-terminate): each call has one level fewer
fn Supplier.markup_node<R: Reader>(edit self, edit reader: R, levels: Int) {
  attributes: [(Str, Str); 1] = [("class", pick(edit @rng, classes))]
  if reader.open(pick(edit @rng, markup), attributes[..Int(@rng.below(3) == 0)]) and levels > 1 {
    for _ in 0..@rng.below(3) { @markup_node(edit reader, levels - 1) }
  }

  reader.close()
}

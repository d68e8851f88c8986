// Imports a catalog of 30 million nodes, and reads each winner's outcome and captures.
//
//   stet build bench/main.stet -o tmp/bench && tmp/bench [PRODUCTS]

import pathrules { Matcher, RuleTable }
import ./catalog { Reader }

type Importer { matcher: Matcher<Int>, nodes: Int = 0, winners: Int = 0, checksum: Int = 0 }

Importer is Reader {
  fn open(edit self, name: Str, attributes: [(Str, Str)]) -> Bool {
    @nodes += 1
    decision = @matcher.open(name, attributes)
    if decision.winner is some(winner) {
      @winners += 1
      var sum = winner.outcome
      for key, value in winner.captures { sum += key.size + (value.bytes.last() else 0) }
      @checksum = @checksum *% 31 +% sum
    }

    decision.descend
  }

  fn close(edit self) {
    @matcher.close() catch _ { panic("the catalog closed too much") }
  }
}

fn main() {
  products = (Env.args().first() else "500000").to_int() else panic("expected a number of products")
  var importer = Importer { matcher: RuleTable.new(catalog.rules()).matcher() }
  catalog.stream(edit importer, products)
  Console.print("{importer.nodes} nodes, {importer.winners} winners, checksum {importer.checksum}")
}

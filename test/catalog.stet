// Imports the benchmark's catalog under a memory limit, and compares a checksum of every answer
// with the one that the package gave before it was tuned.

import pathrules { Matcher, RuleTable }
import tasks
import ../bench/catalog { Reader }

type Checksum { matcher: Matcher<Int>, sum: Int = 0 }

fn add(edit sum: Int, number: Int) { sum = sum *% 1_000_003 +% number }

Checksum is Reader {
  fn open(edit self, name: Str, attributes: [(Str, Str)]) -> Bool {
    decision = @matcher.open(name, attributes)
    add(edit @sum, Int(decision.descend))
    if decision.winner is some(winner) {
      add(edit @sum, winner.outcome)
      for key, value in winner.captures {
        for byte in key.bytes { add(edit @sum, byte) }
        for byte in value.bytes { add(edit @sum, byte) }
      }
    }

    decision.descend
  }

  fn close(edit self) {
    @matcher.close() catch _ { panic("the catalog closed too much") }
    if @matcher.winner() is some(winner) {
      add(edit @sum, winner.rule)
      for _, value in winner.captures { add(edit @sum, value.bytes.last() else 0) }
    }
  }
}

fn main() {
  sum = tasks.isolated(limits: tasks.Limits { memory: 1 << 20 }, () => {
    var checksum = Checksum { matcher: RuleTable.new(catalog.rules()).matcher() }
    catalog.stream(edit checksum, 50_000)
    checksum.sum
  })

  if sum != -6974244548906520601 { panic("the checksum is {sum}") }
}

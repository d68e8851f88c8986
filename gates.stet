// A *gate* is a move that saves the nodes of other modes from paying for a rule's tests and
// captures. It changes nothing in what a pattern matches. rewriting.stet adds gates to the patterns
// of a table that has several modes, and a node only goes past those that are open in its mode.
//
// A gate can only be shut if nothing past it could affect the node or its descendants, or a count
// that its later siblings need. There are two kinds, since that can be so for two reasons:
//
// - A *late* gate comes after a pattern's last step down and its last position, as before the test
//   in `//field[@a]`. What's past it only bears on the node's own winner, which has to be a rule of
//   the node's mode. So it's shut in every other mode.
//
// - An *early* gate comes before a capture or a test that has a step down or a position after it,
//   as in `//field(v=@a)/value`. What's past it bears on other nodes, and a switch could yet put
//   those in the gate's mode. So it's open in each *switching* mode, which is one that has a rule
//   that switches to another. It's shut in the rest, which a node's descendants can never leave.
//
// An early gate mustn't come ahead of a later step that has a `before`, since that makes a node's
// value readable in every mode, and so bears on `descend`.
//
// Rules don't share the states past different gates, so a node that finds them all open pays for
// each. That's why a rule only gets an early gate if its own mode doesn't switch, and only before a
// capture or a test that's uncommon and that its mode had first.

import ./automaton { Edge, ModeId, StateId, is_edge }

pub type GateKind = early | late

// Each is open in its own mode, which is its rule's.
pub data Gate { kind: GateKind, mode: ModeId }

pub type Gates {
  pub readonly switching: Set<ModeId>,

  // Where each state's gates lead.
  targets: Map<(StateId, Gate), StateId> = Map(),

  // An index of the early ones by their state alone, since a switching mode follows them all.
  all_early: Map<StateId, List<StateId>> = Map(),
}

pub fn Gates.new(take switching: Set<ModeId>) -> Gates { Gates { switching } }

// Returns where a state's gate leads, which is `fresh` if it's new.
pub fn Gates.add(edit self, source: StateId, gate: Gate, fresh: StateId) -> StateId {
  target = @targets.get_or_insert((source, gate), fresh)
  if target == fresh and gate.kind == :early { @all_early.get_or_insert(source, []).push(fresh) }
  target
}

// Where a state's late gate for this mode leads.
pub inline fn Gates.past_late(self, source: StateId, mode: ModeId) -> StateId? {
  @targets.get((source, Gate { kind: :late, mode }))
}

// Lists where those of a state's early gates lead that are open in this mode.
internal fn Gates.past_early(
  self,
  source: StateId,
  mode: ModeId,
  edges: ProofOnly<List<Edge>>,
) -> List<StateId> {
  proved require @are_for(edges)
  claim result.all_distinct(target => target)
  claim every target in result { @is_open_early(edges, Int(target), Int(source), mode) }
  claim every target in 1..edges.size {
    if @is_open_early(edges, target, Int(source), mode) {
      any found in result { Int(found) == target }
    }
  }

  if @switching.has(mode) { return @all_early.get(source) else [] }
  if @targets.get((source, Gate { kind: :early, mode })) is some(target) { [target] } else { [] }
}

// The rest is only for claims.

// Whether the move to a target is an early gate of this source that's open in this mode.
pub spec fn Gates.is_open_early(
  self,
  edges: [Edge],
  target: Int,
  source: Int,
  mode: ModeId,
) -> Bool {
  is_early(edges, target, source)
    and (@switching.has(mode) or edges[target].move == :gate(Gate { kind: :early, mode }))
}

spec fn is_early(edges: [Edge], target: Int, source: Int) -> Bool {
  0 < target < edges.size
    and Int(edges[target].source) == source
    and edges[target].move is :gate(Gate { kind: :early, .. })
}

// Whether it has just the gates that are among these moves.
pub spec fn Gates.are_for(self, edges: [Edge]) -> Bool {
  (every key, target in @targets { is_edge(edges, Int(target), Int(key.0), :gate(key.1)) })
    and (every source, listed in @all_early {
      listed.all_distinct(target => target)
        and every target in listed { is_early(edges, Int(target), Int(source)) }
    })
    and every target in 1..edges.size {
      source = edges[target].source
      if edges[target].move is :gate(gate) {
        @targets.get((source, gate)) is some(id)
          and Int(id) == target
          and (gate.kind == :late or (@all_early.get(source) is some(listed) and listed.has(id)))
      }
    }
}

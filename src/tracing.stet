// Turns a comparison into a list of changes, each traced to the operations that it affects.
part proofs/tracing

import json { Json }
import ./budget { Budget }
import ./comparison { Comparison }
import ./description { Description, Trail, Type }
import ./differences { Difference, Kind, Place }

// `path` is a shortest way from the operation to the type that changed, as in "input.customer". A
// change to the operation itself has none.
pub data Affected { operation: Text, path: Text? = none }

// `type` is the name that the live edition gives to the type that changed. `new_type` is the
// member's type in the draft, for the kinds that show one. Early releases saved none.
pub data Change is Json {
  kind: Kind,
  breaking: Bool,
  type: Text?,
  member: Text?,
  before: Text?,
  after: Text?,
  new_type: Type? = none,
  affects: List<Affected>,
}

// A unit is a link that's followed, a byte of a path that's built, or about a byte of the result's
// JSON. Searching can use them all, so a much smaller result may be refused. NOTES.md has examples.
pub const max_tracing_work = 30_000_000
const bytes_per_change = 200
const bytes_per_operation = 40

// `draft` is the one that was compared. The breaking changes come first.
pub fn changes_in(
  comparison: Comparison,
  draft: Description,
  limit: Size = max_tracing_work,
) -> List<Change> {
  claim if succeeds
      and (every _, findings in comparison.places { findings.differences.is_empty() }) {
    result.is_empty()
  }

  claim if succeeds and not comparison.is_safe() {
    any change in result { change.breaking }
  }

  // Whatever differs on any path from an operation is listed for that operation.
  claim every operation: Text, trail: Trail {
    if succeeds {
      every difference in comparison.differences_at(operation, trail.members) {
        shows(result, operation, difference)
      }
    }
  }

  // And a change lists only operations that meet it, each by a path that leads to it.
  claim if succeeds {
    every change in result { change.is_true_of(comparison, draft) }
  }

  parents = parents_by_position(comparison)
  var changes = List<Change>(), budget = Budget { left: limit }
  for position in 0..comparison.places.size {
    invariant (any change in changes { change.breaking })
      or every done in 0..position { comparison.places.value_at(done).is_safe() }
    invariant every done in 0..position { lists_place(changes, comparison, done) }

    differences = comparison.places.value_at(position).differences
    if differences.is_empty() { continue }

    affects = operations_reaching(comparison, parents, position, edit budget)
    place = comparison.places.key_at(position)
    type_name = live_type(place)
    affects_size = affects.sum(affected => affected.byte_count())
    spec earlier = changes
    for Difference { kind, member, before, after } in differences {
      invariant every change in changes { change.is_true_of(comparison, draft) }
      invariant every change in earlier { changes.has(change) }
      invariant every difference in differences {
        _rest.has(difference) or lists(changes, comparison, place, difference)
      }

      breaking = kind.is_breaking
      new_type = if kind.shows_type() { place.drafted_type(draft, member) } else { none }
      untraced = Change {
        kind,
        breaking,
        type: type_name,
        member,
        before,
        after,
        new_type,
        affects: [],
      }

      budget.spend(max(bytes_per_change, json.encode(untraced).size) + affects_size)
      changes.push(Change { ..untraced, affects })
    }
  }

  changes.sort_by(change => not change.breaking)
  changes
}

// The changes that affect any of these operations, each listing only those.
pub fn narrowed_to(changes: [Change], operations: Set<Text>) -> List<Change> {
  // Each warning is one of the changes, whole, and is about a registered operation.
  claim every shown in result {
    not shown.affects.is_empty() and any change in changes { shown.narrows(change, operations) }
  }

  // Each change to a registered operation has a warning, and there are no more than that.
  claim every change in changes {
    not change.touches(operations) or any shown in result { shown.narrows(change, operations) }
  }

  claim result.size == changes.count(change => change.touches(operations))

  // So a partner sees just what the notice shows for the operations that they've registered.
  claim every operation: Text, difference: Difference {
    shows(result, operation, difference)
      == (operations.has(operation) and shows(changes, operation, difference))
  }

  var narrowed = List<Change>()
  for change in changes {
    affects = change.affects.filter(it => operations.has(it.operation))
    if not affects.is_empty() { narrowed.push(Change { ..change, affects }) }
  }

  narrowed
}

spec fn Change.touches(self, operations: Set<Text>) -> Bool {
  any affected in @affects { operations.has(affected.operation) }
}

// It's `whole` in every field, but that it lists just these of its operations.
spec fn Change.narrows(self, whole: Change, operations: Set<Text>) -> Bool {
  Change { ..self, affects: whole.affects } == whole
    and (every it in @affects { operations.has(it.operation) and whole.affects.has(it) })
    and every it in whole.affects { not operations.has(it.operation) or @affects.has(it) }
}

fn live_type(place: Place) -> Text? {
  if place is :types(pair) { pair.live } else { none }
}

// JSON's escapes can make a path six times as long.
fn Affected.byte_count(self) -> Int {
  escaped_size = if @path is some(path) { json.quote(path).size - 2 } else { 0 }
  bytes_per_operation + @operation.size + escaped_size
}

// One end of a link between two places, as a position in `Comparison.places`.
data Link { position: Int, member: Str }

// For each place, the places that it's nested directly inside.
fn parents_by_position(comparison: Comparison) -> List<List<Link>> {
  claim are_parents(comparison, result)

  places = comparison.places
  var parents = List.filled(places.size, List<Link>())
  for position in 0..places.size {
    invariant parents.size == places.size and are_links(comparison, parents)
    invariant every done in 0..position { has_links_from(comparison, parents, done) }

    nested = places.value_at(position).nested
    for member, inner in nested {
      invariant every label, place in nested {
        _rest.has(label) or has_parent(comparison, parents, position, place)
      }

      inner_position = places.position(inner) else panic("a comparison has every nested place")
      parents[inner_position].push(Link { position, member })
    }
  }

  parents
}

// Searches outward from `target`, breadth first, and returns the operations in order of name.
fn operations_reaching(
  comparison: Comparison,
  parents: [List<Link>],
  target: Int,
  edit budget: Budget,
) -> List<Affected> {
  proved require are_parents(comparison, parents) and 0 <= target < comparison.places.size
  claim if succeeds { traces(comparison, comparison.places.key_at(target), result) }

  // Each place that has been reached, and its first step toward the target. A Map keeps its order,
  // so this is also the search's queue.
  var steps = Map<Int, Link?>(), affected = List<Affected>(), done = 0
  steps[target] = none
  while done < steps.size {
    invariant 0 <= done <= steps.size and steps.has(target) and are_steps(comparison, steps, target)
    invariant every it in affected { it.leads_to(comparison, comparison.places.key_at(target)) }
    invariant every i in 0..done { is_listed(comparison, steps.key_at(i), affected) }
    invariant every i in 0..done { is_expanded(parents, steps, steps.key_at(i)) }

    position = steps.key_at(done)
    done += 1
    if comparison.places.key_at(position) is :operation(operation) {
      path = path_from(steps, position)
      prove every trail: Trail {
        if followed(steps, position, trail.members) == target {
          comparison.place_at(operation, trail.members) == comparison.places.key_at(target)
        }
      } by {
        steps_follow_links(comparison, steps, target, operation, position, trail.members)
      }

      prove Affected { operation, path }.leads_to(comparison, comparison.places.key_at(target))
      budget.spend(path?.size else 0)
      affected.push(Affected { operation, path })
    }

    budget.spend(parents[position].size)
    spec earlier = steps
    for at, parent in parents[position] {
      invariant steps.has(target) and are_steps(comparison, steps, target)
      invariant earlier.size <= steps.size
      invariant every i in 0..earlier.size { steps.key_at(i) == earlier.key_at(i) }
      invariant every known, _ in earlier { steps.has(known) }
      invariant every i in 0..at { steps.has(parents[position][i].position) }

      if not steps.has(parent.position) {
        steps[parent.position] = Link { position, member: parent.member }
      }
    }
  }

  affected.sort_by(it => it.operation[..])
  proof search_is_complete(comparison, parents, steps, target, affected)
  affected
}

fn path_from(steps: Map<Int, Link?>, start: Int) -> Text? {
  claim any trail: Trail {
    followed(steps, start, trail.members) is some(end)
      and steps.get(end) is some(none)
      and is_spelled(trail.members, result)
  }

  var members = List<Str>(), position = start
  spec var trail = Trail { members: [] }
  while steps[position] is some(step) {
    invariant followed(steps, start, trail.members) == position and trail.members == members

    spec trail = Trail { members: trail.members + [step.member] }
    members.push(step.member)
    position = step.position
  }

  if members.is_empty() { none } else { members.join(".") }
}

// A slow, plain model of the comparison, which walks every path through a very small interface. It
// calls none of the code that it checks.
import ./description { Description, Field, Fields, Operation, Type }

type Record = Int where 0 <= it < 3
type Position = Int where 0 <= it < 2
type Value = flag | one(Record) | many(Record)
data Slot { value: Value, is_required: Bool }

// Two operations, and three records with up to two fields each.
pub data Sketch { inputs: [Record; 2], outputs: [Record; 2], records: [[Slot?; 2]; 3] }

pub type Edit =
  | set_field(Record, Position, Slot?)
  | set_input(Position, Record)
  | set_output(Position, Record)

pub fn Sketch.after(self, edits: [Edit]) -> Sketch {
  var next = self
  for one in edits {
    match one {
      :set_field(record, position, slot) => next.records[record][position] = slot
      :set_input(operation, record) => next.inputs[operation] = record
      :set_output(operation, record) => next.outputs[operation] = record
    }
  }

  next
}

pub fn Sketch.description(self, type_prefix: Str = "T", is_reversed: Bool = false) -> Description {
  var built = Description { operations: Map() }
  order = if is_reversed { [1, 0] } else { [0, 1] }
  for i in order {
    input = Type { name: "{type_prefix}{@inputs[i]}" }
    output = Type { name: "{type_prefix}{@outputs[i]}" }
    built.operations["op{i}"] = Operation { method: "POST", path: "/{i}", input, output }
  }

  for record, slots in @records {
    var fields: Fields = Map()
    for i in order {
      slot = slots[i] else continue
      fields["f{i}"] = Field { type: type_of(slot.value, type_prefix), required: slot.is_required }
    }

    built.types["{type_prefix}{record}"] = :fields(fields)
  }

  built
}

fn type_of(value: Value, prefix: Str) -> Type {
  match value {
    :flag => Type { name: "boolean" }
    :one(record) => Type { name: "{prefix}{record}" }
    :many(record) => Type { name: "{prefix}{record}", containers: "[]" }
  }
}

// The records pair up in nine ways, so no shortest path to a pair is longer than this.
const max_path = 9

// Every difference along every path, as in "op0.input.f1.f0 input_removed", and whether it's
// breaking.
pub fn differences_by_path(live: Sketch, draft: Sketch) -> Map<Text, Bool> {
  var walk = Walk { live, draft }
  for i in 0..2 {
    walk.visit("input", "op{i}.input", live.inputs[i], draft.inputs[i], max_path)
    walk.visit("output", "op{i}.output", live.outputs[i], draft.outputs[i], max_path)
  }

  walk.found
}

type Walk { live: Sketch, draft: Sketch, found: Map<Text, Bool> = Map() }

fn Walk.visit(edit self, side: Str, parent: Str, live: Record, draft: Record, depth: Int) {
  if depth == 0 { return }
  is_input = side == "input"
  for i in 0..2 {
    path = "{parent}.f{i}"
    match (@live.records[live][i], @draft.records[draft][i]) {
      (none, none) => {}
      (some(_), none) => @found["{path} {side}_removed"] = true
      (none, some(_)) if not is_input => @found["{path} output_added"] = false
      (none, some(slot)) if slot.is_required => @found["{path} required_input_added"] = true
      (none, some(_)) => @found["{path} optional_input_added"] = false
      (some(was), some(now)) => {
        if now.is_required and not was.is_required {
          @found["{path} {side}_now_required"] = is_input
        }

        if was.is_required and not now.is_required {
          @found["{path} {side}_now_optional"] = not is_input
        }

        if (was.value, now.value) is not (:flag, :flag)
            | (:one(_), :one(_))
            | (:many(_), :many(_)) {
          @found["{path} {side}_type_changed"] = true
        }

        if (was.value, now.value) is (:one(a) | :many(a), :one(b) | :many(b)) {
          @visit(side, path, a, b, depth - 1)
        }
      }
    }
  }
}

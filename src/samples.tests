// Descriptions that several modules' tests use.
import json
import ./comparison { compare }
import ./description { Description }
import ./tracing { Change, changes_in, max_tracing_work }

// Address is shared by inputs and outputs, and Category contains itself.
pub const shop: Str = embed "../examples/shop.json"

pub fn parse(text: Str) -> Description { json.decode<Description>(text) }

pub fn changes_between(
  live: Description,
  draft: Description,
  limit: Size = max_tracing_work,
) -> List<Change> {
  changes_in(compare(live, draft), draft, limit)
}

// Replaces the one place where `before` appears, so that a typo can't leave a test with no edit.
pub fn edited(text: Str, before: Str, after: Str) -> Text {
  expect text.count(before) == 1
  text.replace(before, after)
}

// A safe change, to placeOrder's input and getOrder's output.
pub fn with_city(text: Str) -> Text {
  edited(text, `"street":`, `"city": {"type": "string"}, "street":`)
}

// A breaking change to the same two.
pub fn without_zip(text: Str) -> Text { edited(text, `"zip": {"type": "string"},`, "") }

// This takes the zip with it.
pub fn without_address(text: Str) -> Text { edited(text, `"address": {"type": "Address"}`, "") }

pub fn without_operation(text: Str, name: Str) -> Text {
  var smaller = parse(text)
  expect smaller.operations.swap_remove(name) is not none
  json.encode(smaller)
}

// Moves getOrder to a path that starts with this.
pub fn moved_under(text: Str, prefix: Str) -> Text {
  edited(text, "/orders/:id", "{prefix}/orders/:id")
}

// A safe change to placeOrder's output.
pub fn with_total(text: Str) -> Text {
  edited(text, `"order_id":`, `"total": {"type": "number"}, "order_id":`)
}

pub fn with_order_doc(text: Str, doc: Str) -> Text { edited(text, "Shows one order.", doc) }

// One operation takes and returns T0, whose `next` is a T1, and so on around to T0.
pub fn ring(size: Int) -> Text {
  types = List.filled_by(size, i => {
    `"T#":{"fields":{"next":{"type":"T+"}}}`.replace("#", "{i}").replace("+", "{(i + 1) % size}")
  })

  operation = `"echo":{"method":"POST","path":"/echo","input":"T0","output":"T0"}`
  `{"operations":{` + operation + `},"types":{` + types.join(",") + "}}"
}

// The same, but each type requires a key. That breaks any ring's callers, whatever its size.
pub fn keyed_ring(size: Int) -> Text {
  ring(size).replace(`{"next":`, `{"key":{"type":"string","required":true},"next":`)
}

// Only the type with this number requires a key.
pub fn keyed_at(text: Str, number: Int) -> Text {
  start_of_type = `"T#":{"fields":{`.replace("#", "{number}")
  edited(text, start_of_type, start_of_type + `"key":{"type":"string","required":true},`)
}

// Adds a field to NewOrder, which only placeOrder's input has.
pub fn with_order_field(text: Str, label: Str, type_name: Str, is_required: Bool) -> Text {
  field = json.object().put("type", type_name).put("required", is_required).finish()
  edited(text, `"lines":`, "\"{label}\": {field}, \"lines\":")
}

pub fn with_depot(text: Str, type_name: Str) -> Text {
  with_order_field(text, "depot", type_name, is_required: true)
}

pub fn with_optional_depot(text: Str, type_name: Str) -> Text {
  with_order_field(text, "depot", type_name, is_required: false)
}

pub fn with_type(text: Str, name: Str, definition: Str) -> Text {
  edited(text, `"Receipt": {`, "\"{name}\": {definition}, \"Receipt\": \{")
}

// Requires a depot of a new type, whose field has a doc.
pub fn with_depot_record(text: Str) -> Text {
  depot = `{"fields": {"code": {"type": "string", "required": true, "doc": "Ask Dora."}}}`
  with_depot(with_type(text, "Depot", depot), "Depot")
}

// A safe change that brings a new type.
pub fn with_gift(text: Str) -> Text {
  gift = `{"fields": {"note": {"type": "string"}}}`
  with_order_field(with_type(text, "Gift", gift), "gift", "Gift", false)
}

// Changes an order's status from an enum to a new record that holds one.
pub fn with_progress(text: Str) -> Text {
  progress = `{"fields": {"step": {"type": "Status", "required": true}}}`
  with_type(edited(text, `"type": "Status"`, `"type": "Progress"`), "Progress", progress)
}

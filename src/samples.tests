// Descriptions that several modules' tests use.
import json
import ./description { Description }

// Address is shared by inputs and outputs, and Category contains itself.
pub const shop: Str = embed "../examples/shop.json"

pub fn parse(text: Str) -> Description { json.decode<Description>(text) }

// Replaces the one place where `before` appears, so that a typo can't leave a test with no edit.
pub fn edited(text: Str, before: Str, after: Str) -> Text {
  expect text.count(before) == 1
  text.replace(before, after)
}

import server/scenarios
import ./samples { shop }
import ./scenes { add_draft, hire, with_server }

with scenarios

test "before the first edition, a draft only adds operations" {
  with_server(() => {
    eve = hire("eve", "engineer")
    reviewed = eve.get("{add_draft(eve, shop)}/changes")
    expect reviewed.int_at("live_edition") == 0 and reviewed.int_at("changes.size") == 3
    for i in 0..3 {
      expect reviewed.text_at("changes.{i}.kind") == "operation_added"
    }
  })
}

import server/scenarios { anonymous }
import ./samples { edited, shop, without_zip }
import ./scenes { add_draft, give_notice, publish_draft, with_live_shop }

with scenarios

fn section_for(operation: Str) -> Text {
  body = anonymous().get("/").body
  rest = body.cut_text("operation-{operation}").1 else panic("the page has no such operation")
  rest.cut_text("</section>").0
}

test "the page links an operation to its types, and escapes what engineers wrote" {
  with_live_shop(mia => {
    _ = publish_draft(mia, add_draft(mia, edited(shop, "Shows one order.", "<script>")))
    expect section_for("getOrder").contains("#type-Order")
    expect section_for("getOrder").contains("&lt;script&gt;")
  })
}

test "the page marks each operation that's under notice with its earliest date" {
  with_live_shop(mia => {
    _ = give_notice(mia, add_draft(mia, without_zip(shop)), days: 60)
    _ = give_notice(mia, add_draft(mia, edited(shop, "POST", "PUT")))
    expect section_for("placeOrder").contains("from 2027-03-31")
    expect section_for("getOrder").contains("from 2027-04-30")
    expect not section_for("listCategories").contains("breaking")
  })
}

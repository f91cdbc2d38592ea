import server/scenarios { anonymous, kill, start }
import ./samples { edited, shop, with_order_doc, without_zip }
import ./scenes {
  add_announced, add_draft, give_notice, hire, publish_edition, restore_edition, with_live_shop,
  with_server,
}

with scenarios

fn section_with_id(id: Str) -> Text {
  body = anonymous().get("/").body
  rest = body.cut_text("id=\"{id}\"").1
    else body.cut_text("id='{id}'").1
    else panic("the page has no such section")
  rest.cut_text("</section>").0
}

fn section_for(operation: Str) -> Text { section_with_id("operation-{operation}") }

test "the page links an operation to its types, and escapes what engineers wrote" {
  with_live_shop(mia => {
    publish_edition(mia, edited(shop, "Shows one order.", "<script>"))
    expect section_for("getOrder").contains("#type-Order")
    expect section_for("getOrder").contains("&lt;script&gt;")
  })
}

// The words in each row of a type's table, without their markup.
fn rows_of(type_name: Str) -> List<Text> {
  section_with_id("type-{type_name}").split_text("<tr>").list()[1..].map(row => {
    texts = row.split('<').filter_map(piece => piece.cut('>').1)
    texts.filter(text => not text.is_blank()).join(" ")
  })
}

test "the page lists an enum's values and a record's fields, in order" {
  with_live_shop(_ => {
    expect rows_of("Status") == [`"open"`, `"shipped"`]
    expect rows_of("Line")
      == ["sku string required", "quantity integer optional It&#39;s 1 if it&#39;s left out."]
  })
}

test "the page escapes a notice's message" {
  with_live_shop(mia => {
    _ = give_notice(mia, add_draft(mia, without_zip(shop)), message: "<b>Zip</b> & co")
    expect anonymous().get("/").body.contains("&lt;b&gt;Zip&lt;/b&gt; &amp; co")
  })
}

test "the page marks each operation that's under notice with its earliest date" {
  with_live_shop(mia => {
    _ = give_notice(mia, add_draft(mia, without_zip(shop)), days: 60)
    _ = add_announced(mia, edited(shop, "POST", "PUT"))
    expect section_for("placeOrder").contains("from 2027-03-31")
    expect section_for("getOrder").contains("from 2027-04-30")
    expect not section_for("listCategories").contains("breaking")
  })
}

fn page_says(text: Str) -> Bool { anonymous().get("/").body.contains("<p>{text}</p>") }

test "the page names the live edition, and any that it restores" {
  with_server(() => {
    expect page_says("Nothing has been published yet.")
    mia = hire("mia", "maintainer")
    for description in [Text(shop), with_order_doc(shop, "Wrong")] {
      publish_edition(mia, description)
    }

    expect page_says("Edition 2")

    _ = restore_edition(mia, 1, 2)
    expect page_says("Edition 3 (restores edition 1)") and page_says("Shows one order.")
    kill()
    start([])
    expect page_says("Edition 3 (restores edition 1)")

    publish_edition(mia, shop)
    expect page_says("Edition 4")
  })
}

// Saves templates, and reads the lists that they give.
import json { Json }
import server/scenarios { Reply, TestClient }
import /src/template { Customer }

// A template as it's sent, which needn't be a valid one. What's none is left out, so that the
// server's default applies. `filters` is a JSON object.
pub data Layout {
  name: Text,
  customer: Customer,
  title: Text = "Tarif",
  filters: Text? = none,
  min_stock: Int? = none,
  group_by: List<Text>? = none,
  describe: List<Text>? = none,
  index_by: List<Text>? = none,
  width: Int? = none,
  lines: Int? = none,
  join_vintages: Bool? = none,
}

pub const for_restaurants = Layout { name: "chr", customer: :restaurant }

// Its pages are as narrow as can be, so that a test can show one whole.
pub const for_shops = Layout { name: "shops", customer: :shop, width: 40 }

data SentPage is Json { width: Int?, lines: Int? }

pub fn Layout.body(self) -> Text {
  page = SentPage { width: @width, lines: @lines }
  var body = json.object().put("title", @title).put("customer", @customer.name)
  if @filters is some(object) { body = body.raw("filters", object) }
  if @min_stock is some(count) { body = body.put("min_stock", count) }
  if @group_by is some(names) { body = body.put("group_by", names) }
  if @describe is some(names) { body = body.put("describe", names) }
  if @index_by is some(names) { body = body.put("index_by", names) }
  if page.width is not none or page.lines is not none { body = body.put("page", page) }
  if @join_vintages is some(joins) { body = body.put("join_vintages", joins) }
  body.finish()
}

pub fn try_lay_out(client: TestClient, layout: Layout) -> Reply {
  client.put("/templates/{layout.name}", layout.body())
}

pub fn lay_out(owner: TestClient, layout: Layout) {
  expect try_lay_out(owner, layout).status() == 200
}

pub fn first_page(client: TestClient, list: Str) -> Text {
  client.get("/lists/{list}/text").body.cut('\u{c}').0
}

pub fn expect_too_short(client: TestClient, list: Str, bottle: Str, lines_needed: Int) {
  for path in ["/lists/{list}", "/lists/{list}/text"] {
    reply = client.get(path)
    expect reply.status() == 422 and reply.text_at("error") == "page_too_short"
    expect reply.text_at("bottle_id") == bottle and reply.int_at("lines_needed") == lines_needed
  }
}

// The rows of a cellar that was saved before labels had plain apostrophes and hyphens and nothing
// invisible. Their labels are tidied as they're read, or they wouldn't match what's typed today.
import ./cellar { Bottle, Prices, Stock, Wine, Year }
import ./field { Affix, Details, Field, Kind, Order, Value }
import ./label { Label }
import ./template { Customer, FewFields, Filter, ManyFields, PageSize, Template, Values }

pub data WineV1 { name: Label, details: Details }

pub data BottleV1 {
  wine_id: Text,
  vintage: Year?,
  size: Label,
  details: Details,
  stock: Stock,
  prices: Prices,
}

pub data FieldV1 { kind: Kind = :text, order: Order = [], prefix: Affix = "", suffix: Affix = "" }

pub data TemplateV1 {
  title: Label,
  customer: Customer,
  filters: Map<Text, Filter> = Map(),
  min_stock: Stock = 1,
  group_by: FewFields = [],
  describe: ManyFields = [],
  index_by: FewFields = ["name"],
  page: PageSize = PageSize {},
}

pub fn WineV1.upgraded(self) -> Wine { Wine { name: tidy(@name), details: tidy_details(@details) } }

pub fn BottleV1.upgraded(self) -> Bottle {
  BottleV1 { wine_id, vintage, size, details, stock, prices } = self
  Bottle { wine_id, vintage, size: tidy(size), details: tidy_details(details), stock, prices }
}

// A value that was in the order under two spellings keeps its first place.
pub fn FieldV1.upgraded(self) -> Field {
  var order = List<Label>()
  for value in @order { order.push_unique(tidy(value)) }
  Field { kind: @kind, order, prefix: @prefix, suffix: @suffix }
}

pub fn TemplateV1.upgraded(self) -> Template {
  TemplateV1 { title, customer, filters, min_stock, group_by, describe, index_by, page } = self
  Template {
    title: tidy(title),
    customer,
    filters: Map.of_pairs(filters.map((name, filter) => (name, tidy_filter(filter)))),
    min_stock,
    group_by,
    describe,
    index_by,
    page,
  }
}

// A label that has nothing to see is kept as it was, until someone replaces it.
fn tidy(saved: Label) -> Label { Label.read(saved.words) else saved }

fn tidy_value(value: Value) -> Value {
  if value is :text(saved) { :text(tidy(saved)) } else { value }
}

fn tidy_details(details: Details) -> Details {
  Map.of_pairs(details.map((name, value) => (name, tidy_value(value))))
}

fn tidy_values(values: Values) -> Values { values.map(value => tidy_value(value)) }

fn tidy_filter(filter: Filter) -> Filter {
  Filter {
    ..filter,
    any_of: filter.any_of.map(values => tidy_values(values)),
    none_of: tidy_values(filter.none_of),
  }
}

// A template says whom a list is for, what's on it, and how it's laid out.
import error
import json { Json }
import unicode
import server/store
import ./cellar
import ./field { Field, Name, Number, Schema, Value }
import ./first_version { TemplateV1 }
import ./label { Label }

pub type Customer = restaurant | shop | private

pub type Values = List<Value> where it.size <= 200

// A value has to meet every part that's given. `min` and `max` are included.
pub data Filter {
  any_of: Values? = none,
  none_of: Values = [],
  min: Number? = none,
  max: Number? = none,
}

pub type Width = Int where 40 <= it <= 200
pub type Height = Int where 6 <= it <= 500
pub data PageSize { width: Width = 72, lines: Height = 60 }

// The columns that are kept for a page's number, beside the title.
pub const folio_width = 10

pub type FewFields = List<Name> where it.size <= 4
pub type ManyFields = List<Name> where it.size <= 10

pub data Template {
  title: Label,
  customer: Customer,
  filters: Map<Text, Filter> = Map(),
  min_stock: cellar.Stock = 1,
  group_by: FewFields = [],
  describe: ManyFields = [],
  index_by: FewFields = ["name"],
  page: PageSize = PageSize {},
  join_vintages: Bool = false,
}

pub Template is Json

pub Template is store.Row {
  version = 2
  fn upgrade(take old: TemplateV1) -> Template { old.upgraded() }
}

// Fails with 400 unless a list can be made from this template, in a cellar with these fields.
pub fn Template.validate(self, schema: Schema) {
  if unicode.display_width(@title.words) > @page.width - folio_width {
    fail error.with_field(
      error.bad_request("has to leave 10 columns for the page number", code: "too_wide"),
      "title",
    )
  }

  for name, filter in @filters {
    definition = schema.fields.get(name) else fail field.unknown("filters.{name}")
    if not filter.suits(name, definition) { fail field.bad_value("filters.{name}") }
  }

  check_names("group_by", @group_by, [], schema)
  check_names("describe", @describe, @group_by + ["name"], schema)
  check_names("index_by", @index_by, [], schema)
}

fn check_names(place: Str, names: [Name], taken: [Name], schema: Schema) {
  for at, name in names {
    if not schema.fields.has(name) { fail field.unknown("{place}[{at}]") }
    if taken.has(name) or names[..at].has(name) {
      fail error.with_field(
        error.bad_request("is named twice", code: "repeated_field"),
        "{place}[{at}]",
      )
    }
  }
}

pub fn Template.uses_field(self, name: Name) -> Bool {
  @filters.has(name) or @group_by.has(name) or @describe.has(name) or @index_by.has(name)
}

// Whether this makes sense for a field. A misspelled choice would otherwise empty a list silently.
pub fn Filter.suits(self, name: Str, definition: Field) -> Bool {
  has_range = @min is not none or @max is not none
  if has_range and definition.kind is not :number { return false }
  if @min is some(low) and @max is some(high) and low > high { return false }
  if @any_of is some(wanted) and not can_occur(wanted, name, definition) { return false }
  can_occur(@none_of, name, definition)
}

fn can_occur(values: [Value], name: Str, definition: Field) -> Bool {
  values.all(
    value => definition.accepts(value) or (name == "vintage" and value == field.no_vintage)
  )
}

// The fields that describe wines, and the values that they take.
import error
import json { Json }
import server/store
import ./first_version { FieldV1 }
import ./label { Label }

const name_bytes = ascii_set_where(c => c is 'a'..='z' | '0'..='9' | '_' | '-')

// What a field or a template is called in requests.
pub type Name = Text
  where 1 <= it.size <= 40 and it.bytes.all(byte => name_bytes.has(byte)),
    "must be 1 to 40 of a-z, 0-9, _ and -"

pub type Number = Decimal(3)
pub type Value = number(Number) | text(Label)
pub Value is Json { tag = :untagged }

// The vintage of a bottle that has none: "non millésimé".
pub const no_vintage = Value.text(Label("NM"))

// A `choice` takes only the values in its field's order.
pub type Kind = text | choice | number

pub type Affix = Text
  where it.size <= 40 and label.is_one_line(it), "must be one line of at most 40 bytes"

pub type Order = List<Label> where it.size <= 1_000

// A list prints `prefix` and `suffix` around each value, as in "13,5 % vol.".
pub data Field { kind: Kind = :text, order: Order = [], prefix: Affix = "", suffix: Affix = "" }
pub Field is Json

pub Field is store.Row {
  version = 2
  fn upgrade(take old: FieldV1) -> Field { old.upgraded() }
}

// Returns why the owner can't define the field `name` like this, or none if they can.
pub fn Field.flaw(self, name: Str) -> Flaw? {
  if name is "name" | "vintage" { return :built_in }
  if @kind is :number and name == "size" { return :size_is_text }
  if @kind is :number and not @order.is_empty() { return :numbers_have_no_order }
  if @kind is :choice and @order.is_empty() { return :no_choices }
  if Set.of(@order.map(value => value.words)).size != @order.size { return :repeated_value }
  none
}

pub type Flaw = built_in | size_is_text | numbers_have_no_order | no_choices | repeated_value

pub fn Field.accepts(self, value: Value) -> Bool {
  match @kind {
    :number => value is :number(_)
    :text => value is :text(_)
    :choice => value is :text(choice) and @order.has(choice)
  }
}

// The values of the owner's fields, by the field's name.
pub type Details = Map<Text, Value>

// Equal details are the same list, whatever order they were entered in.
pub type SortedDetails = List<(Text, Value)>

pub fn sorted(details: Details) -> SortedDetails {
  var pairs = details.map((name, value) => (name, value))
  pairs.sort_by(pair => pair.0[..])
  pairs
}

// Details in a request, where a null takes one away.
pub type SentDetails = Map<Text, Value?>

pub fn as_sent(details: Details) -> SentDetails {
  Map.of_pairs(details.map((name, value) => (name, some(value))))
}

// Every wine or bottle has these, and keeps them outside its details.
pub fn is_built_in(name: Str) -> Bool { name is "name" | "vintage" | "size" }

// All of a cellar's fields, including the built-in ones. Each write makes one of these, so it
// shares the stored fields, whose orders can be long.
pub data Schema { fields: Map<Text, Frozen<Field>> }
pub Schema is Json

pub fn Schema.new(defined: [(Text, Frozen<Field>)]) -> Schema {
  var fields = Map<Text, Frozen<Field>>()
  fields["name"] = Frozen.of(Field {})
  fields["vintage"] = Frozen.of(Field { kind: :number })
  fields["size"] = Frozen.of(Field {})
  for (name, definition) in defined { fields[name] = definition }
  Schema { fields }
}

// For a field that's known to exist.
pub fn Schema.field(self, name: Str) -> read Frozen<Field> {
  @fields.get(name) else panic("a field that's in use can't be removed")
}

// Fails with 400 unless each detail is one of the owner's fields, and has a value that it takes.
pub fn Schema.checked_details(self, sent: SentDetails) -> Details {
  var details: Details = Map()
  for name, sent_value in sent {
    if is_built_in(name) { fail unknown("details.{name}") }
    definition = @fields.get(name) else fail unknown("details.{name}")
    value = sent_value else continue
    if not definition.accepts(value) { fail bad_value("details.{name}") }
    details[name] = value
  }

  details
}

// These are given the place in the request that's wrong.
pub fn unknown(place: Str) -> error.Error {
  error.with_field(
    error.bad_request("isn't a field that the owner has defined", code: "unknown_field"),
    place,
  )
}

pub fn bad_value(place: Str) -> error.Error {
  error.with_field(
    error.bad_request("isn't a value that the field takes", code: "bad_value"),
    place,
  )
}

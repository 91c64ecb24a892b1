// The fields that describe wines, and the values that they take.
import json { Json }
import ./label { Label }

const name_bytes = ascii_set_where(c => c is 'a'..='z' | '0'..='9' | '_' | '-')

// What a field or a template is called in requests.
pub type Name = Text
  where 1 <= it.size <= 40 and it.bytes.all(byte => name_bytes.has(byte)),
    "must be 1 to 40 of a-z, 0-9, _ and -"

pub type Number = Decimal(3)
pub type Value = number(Number) | text(Label)
pub Value is Json { tag = :untagged }

// A `choice` takes only the values in its field's order.
pub type Kind = text | choice | number

pub type Affix = Text
  where it.size <= 40 and label.is_one_line(it), "must be one line of at most 40 bytes"

pub type Order = List<Label> where it.size <= 1_000

// A list prints `prefix` and `suffix` around each value, as in "13,5 % vol.".
pub data Field { kind: Kind = :text, order: Order = [], prefix: Affix = "", suffix: Affix = "" }
pub Field is Json

// Returns why the owner can't define the field `name` like this, or none if they can.
pub fn Field.flaw(self, name: Str) -> Flaw? {
  if name is "name" | "vintage" { return :built_in }
  if @kind is :number and name == "size" { return :size_is_text }
  if @kind is :number and not @order.is_empty() { return :numbers_have_no_order }
  if @kind is :choice and @order.is_empty() { return :no_choices }
  if Set.of(@order.map(value => value.words)).size != @order.size { return :repeated_value }
  none
}

pub type Flaw = built_in | size_is_text | numbers_have_no_order | no_choices | repeated_value

// Puts a list's bottles in order.
import text_search
import /src/field { Details, Field, Number, Schema, Value }
import /src/template { Template }
import ./selection { Offer }

// Where a value goes among those of its field. Only equal values have equal ranks, which is what
// keeps each group together.
pub data Rank {
  is_missing: Bool = false,
  position: Int = 0,
  is_text: Bool = false,
  number: Number = 0,
  folded: Text = "",
  spelling: Text = "",
}

pub Rank is Ordered

// Numbers come first, and then text in alphabetical order, whatever its case and accents.
pub fn natural_rank(value: Value) -> Rank {
  match value {
    :number(number) => Rank { number }
    :text(label) => Rank {
      is_text: true,
      folded: text_search.fold(label.words),
      spelling: label.words,
    }
  }
}

type FieldOrder { name: Text, positions: Map<Text, Int> }

fn FieldOrder.new(name: Str, schema: Schema) -> FieldOrder {
  var positions = Map<Text, Int>()
  for position, label in schema.field(name).order { positions[label.words] = position }
  FieldOrder { name, positions }
}

// The owner's order comes first, then the values that it leaves out, and then no value at all.
fn FieldOrder.rank(self, values: Details) -> Rank {
  value = values.get(@name) else return Rank { is_missing: true }
  var rank = Rank { ..natural_rank(value), position: @positions.size }
  if value is :text(label) and @positions.get(label.words) is some(position) {
    rank.position = position
  }

  rank
}

// Sorts by group, then by wine, and then by vintage and size. Wines of one name go by what's
// described, and then by their ids, which are in the order that they were entered.
pub fn sort(edit offers: List<Offer>, layout: Template, schema: Schema) {
  claim is_permutation(offers, old offers)

  wine_orders = layout.group_by.map(name => FieldOrder(name, schema)) + [FieldOrder("name", schema)]
  described = layout.describe.map(name => FieldOrder(name, schema))
  bottle_orders = [FieldOrder("vintage", schema), FieldOrder("size", schema)]
  offers.sort_by(
    offer => (
      wine_orders.map(order => order.rank(offer.item.values)),
      described.map(order => order.rank(offer.item.wine_details)),
      offer.item.wine_id,
      bottle_orders.map(order => order.rank(offer.item.values)),
    )
  )
}

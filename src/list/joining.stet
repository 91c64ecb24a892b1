// Decides which bottles share a line.
import /src/cellar { Price }
import /src/field { Value }
import /src/template { Template }
import ./selection { Offer }

// What a line's bottles all have in common. The line prints a described detail once, so that has to
// be true of each of them.
data Common { wine_id: Text, size: Value?, price: Price, described: List<Value?> }

fn common_of(offer: Offer, layout: Template) -> Common {
  values = offer.item.values
  Common {
    wine_id: offer.item.wine_id,
    size: values.get("size"),
    price: offer.price,
    described: layout.describe.filter(name => name != "vintage").map(name => copy values.get(name)),
  }
}

// Returns the bottles of each line. They keep their order, and a line stands where its first did.
pub fn lines(offers: [Offer], layout: Template) -> List<List<Offer>> {
  if not layout.join_vintages { return offers.map(offer => [offer]) }
  offers.group_by(offer => common_of(offer, layout)).values()
}

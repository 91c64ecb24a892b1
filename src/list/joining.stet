// Decides which bottles share a line.
import /src/cellar { Price }
import /src/field { Value }
import /src/template { Template }
import ./selection { Item, Offer }

// Whether two bottles are of one wine and size, and differ in nothing described but their vintage.
pub spec fn are_alike(one: Item, other: Item, layout: Template) -> Bool {
  one.wine_id == other.wine_id
    and one.values.get("size") == other.values.get("size")
    and every name in layout.describe {
      name == "vintage" or one.values.get(name) == other.values.get(name)
    }
}

pub spec fn may_share_a_line(offers: [Offer], layout: Template) -> Bool {
  (layout.join_vintages or offers.size == 1) and every one in offers {
    every other in offers {
      one.price == other.price and are_alike(one.item, other.item, layout)
    }
  }
}

// What a line's bottles all have in common. The line prints a described detail once, so that has to
// be true of each of them, unless it's the vintage.
data Common { wine_id: Text, size: Value?, price: Price, described: List<Value?> }

fn common_of(offer: Offer, layout: Template) -> Common {
  values = offer.item.values
  Common {
    wine_id: offer.item.wine_id,
    size: values.get("size"),
    price: offer.price,
    described: layout.describe.map(name => if name == "vintage" {
      none
    } else {
      copy values.get(name)
    }),
  }
}

// Returns the bottles of each line. They keep their order, and a line stands where its first did.
pub fn lines(offers: [Offer], layout: Template) -> List<List<Offer>> {
  claim is_permutation(result.flat_map(line => line), offers)
  claim every line in result { line.size > 0 and may_share_a_line(line, layout) }
  claim if not layout.join_vintages { identical(result, offers.map(offer => [offer])) }

  // Those that may share a line do.
  claim if layout.join_vintages {
    every one in offers {
      every other in offers {
        if one.price == other.price and are_alike(one.item, other.item, layout) {
          any line in result { line.has(one) and line.has(other) }
        }
      }
    }
  }

  if not layout.join_vintages { return offers.map(offer => [offer]) }
  groups = offers.group_by(offer => common_of(offer, layout))
  prove every one in offers {
    every other in offers {
      (common_of(one, layout) == common_of(other, layout))
        == (one.price == other.price and are_alike(one.item, other.item, layout))
    }
  }

  proof groups_share_out(
    offers,
    offer => common_of(offer, layout),
    groups.keys(),
    groups.values(),
    groups.size,
  )
  groups.values()
}

// Between them, the first `count` groups have each offer that has one of their keys, once.
proof fn groups_share_out(
  offers: [Offer],
  key: fn(Offer) -> Common,
  keys: [Common],
  groups: [List<Offer>],
  count: Int,
) {
  require keys.all_distinct(common => common), 0 <= count <= keys.size, keys.size == groups.size
  require every at, group in groups {
    identical(group, offers.filter(offer => key(offer) == keys[at]))
  }

  claim is_permutation(
    groups[..count].flat_map(group => group),
    offers.filter(offer => keys[..count].has(key(offer))),
  )
  decreases count

  if count > 0 { groups_share_out(offers, key, keys, groups, count - 1) }
}

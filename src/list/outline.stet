// Groups a list's bottles, and lifts what they share into their headings.
import /src/field { Name, Value }
import /src/template { Template }
import ./joining
import ./selection { Item, Offer }

pub data Detail { name: Text, value: Value }

// A group's value is none if its bottles have no value for the field.
pub type Subject = group(name: Text, value: Value?) | wine(id: Text, name: Value?)

pub data Heading { subject: Subject, details: List<Detail> }

// The bottles of one line, oldest first, and the headings that they're beneath, from the outermost
// down to their wine's.
pub data Entry { offers: List<Offer>, headings: List<Frozen<Heading>> } where offers.size > 0

pub fn Entry.oldest(self) -> read Offer { @offers[0] }

pub spec fn is_true_of(heading: Heading, item: Item) -> Bool {
  is_about_item = match heading.subject {
    :group(name, value) => item.values.get(name) == value
    :wine(id, name) => item.wine_id == id and item.values.get("name") == name
  }

  is_about_item and every detail in heading.details { item.values.get(detail.name) == detail.value }
}

// Whether there's a heading for each field that the template groups by, and then one for the wine.
pub spec fn has_every_level(headings: [Frozen<Heading>], layout: Template) -> Bool {
  headings.size == layout.group_by.size + 1 and follows_levels(headings, layout)
}

spec fn follows_levels(headings: [Frozen<Heading>], layout: Template) -> Bool {
  headings.size <= layout.group_by.size + 1 and every depth, heading in headings {
    match heading.subject {
      :group(name, _) => layout.group_by.get(depth) == name
      :wine(_, _) => depth == layout.group_by.size
    }
  }
}

spec fn mentions(heading: Heading, name: Text) -> Bool {
  heading.details.any(detail => detail.name == name)
    or (heading.subject is :group(by, _) and by == name)
}

pub spec fn offers_in(found: [Entry]) -> [Offer] { found.flat_map(entry => entry.offers) }

pub spec fn is_sound(entry: Entry, layout: Template) -> Bool {
  has_every_level(entry.headings, layout)
    and joining.may_share_a_line(entry.offers, layout)
    and every offer in entry.offers {
      every heading in entry.headings { is_true_of(heading, offer.item) }
    }
}

// The offers have to be sorted, or a group would be split in two.
pub fn entries(offers: [Offer], layout: Template) -> List<Entry> {
  claim is_permutation(offers_in(result), offers)
  claim if not layout.join_vintages { identical(result.map(entry => entry.offers[0]), offers) }
  claim every entry in result { is_sound(entry, layout) }

  entries_beneath([], offers, layout)
}

fn entries_beneath(above: [Frozen<Heading>], offers: [Offer], layout: Template) -> List<Entry> {
  proved require every offer in offers {
    every heading in above { is_true_of(heading, offer.item) }
  }

  proved require follows_levels(above, layout)
  claim is_permutation(offers_in(result), offers)
  claim if not layout.join_vintages { identical(result.map(entry => entry.offers[0]), offers) }
  claim every entry in result { is_sound(entry, layout) }
  claim terminates
  decreases layout.group_by.size + 1 - above.size

  depth = above.size
  if depth > layout.group_by.size {
    lines = joining.lines(offers, layout)
    beneath = lines.map(line => Entry { offers: line, headings: above })
    proof flat_map_same(beneath, entry => entry.offers, lines, line => line)
    return beneath
  }

  var found = List<Entry>()
  groups = offers.chunks_by(offer => subject_at(depth, offer.item, layout))
  for at, group in groups {
    invariant is_permutation(offers_in(found), groups[..at].flat_map(done => done))
    invariant layout.join_vintages
      or identical(found.map(entry => entry.offers[0]), groups[..at].flat_map(done => done))

    subject = subject_at(depth, group[0].item, layout)
    heading = Heading { subject, details: shared_details(unstated(layout.describe, above), group) }
    found.append(entries_beneath(above + [Frozen.of(heading)], group, layout))
  }

  found
}

fn subject_at(depth: Size, item: Item, layout: Template) -> Subject {
  name = layout.group_by.get(depth) else return :wine(item.wine_id, item.values.get("name"))
  :group(name, item.values.get(name))
}

fn shared_details(names: [Name], group: [Offer]) -> List<Detail> {
  require not group.is_empty()
  claim every detail in result {
    every offer in group { offer.item.values.get(detail.name) == detail.value }
  }

  details_of(group[0].item, names)
    .filter(detail => group.all(offer => offer.item.values.get(detail.name) == detail.value))
}

// What's left for the bottles' own line: each one's vintage, and then what they have in common.
// Vintage and size are shown even if the template doesn't name them.
pub fn Entry.own_details(self, layout: Template) -> List<Detail> {
  // Each detail that the template describes is on this line, unless it's in a heading.
  claim if joining.may_share_a_line(@offers, layout) {
    every offer in @offers {
      every name in layout.describe {
        if offer.item.values.get(name) is some(value) {
          result.any(detail => detail.name == name and detail.value == value)
            or @headings.any(heading => mentions(heading, name))
        }
      }
    }
  }

  // Only a vintage is said of some of its bottles and not all.
  claim if joining.may_share_a_line(@offers, layout) {
    every detail in result {
      detail.name == "vintage"
        or every offer in @offers { offer.item.values.get(detail.name) == detail.value }
    }
  }

  claim every detail in result {
    any offer in @offers { offer.item.values.get(detail.name) == detail.value }
  }

  common: List<Name> = ["size"] + layout.describe.filter(name => name is not "vintage" | "size")
  @vintages() + details_of(@oldest().item, unstated(common, @headings))
}

fn Entry.vintages(self) -> List<Detail> {
  claim @headings.any(heading => mentions(heading, "vintage")) or every offer in @offers {
    if offer.item.values.get("vintage") is some(value) {
      result.any(detail => detail.name == "vintage" and detail.value == value)
    }
  }

  claim every detail in result {
    detail.name == "vintage"
      and any offer in @offers { offer.item.values.get("vintage") == detail.value }
  }

  if @headings.any(heading => heading.states("vintage")) { return [] }
  @offers.filter_map(offer => Detail {
    name: "vintage",
    value: try offer.item.values.get("vintage"),
  })
}

fn details_of(item: Item, names: [Name]) -> List<Detail> {
  claim every name in names {
    if item.values.has(name) { result.any(detail => detail.name == name) }
  }

  claim every detail in result {
    item.values.get(detail.name) == detail.value and any name in names { name == detail.name }
  }

  names.filter_map(name => Detail { name, value: try item.values.get(name) })
}

fn unstated(names: [Name], headings: [Frozen<Heading>]) -> List<Name> {
  names.filter(name => not headings.any(heading => heading.states(name)))
}

fn Heading.states(self, name: Str) -> Bool {
  (@subject is :group(grouped, _) and grouped == name)
    or @details.any(detail => detail.name == name)
}

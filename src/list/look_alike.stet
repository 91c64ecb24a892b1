// Finds the wines that a customer couldn't tell apart.
import /src/field { Schema }
import /src/label
import ./outline { Entry, Subject }
import ./wording

// The groups that a wine's heading is in, and its text.
data Look { groups: List<Subject>, text: Text }

// Prefixes and suffixes are printed as they were typed, so the whole text is tidied.
fn look_of(entry: Entry, schema: Schema) -> Look {
  depth = entry.headings.size - 1
  Look {
    groups: entry.headings[..depth].map(heading => heading.subject),
    text: label.tidied(wording.heading_text(entry.headings[depth], schema)),
  }
}

// Returns the ids of each set of wines that look alike in a group, all in the list's order.
pub fn wines(entries: [Entry], schema: Schema) -> List<List<Text>> {
  var by_look = Map<Look, Set<Text>>()
  for entry in entries {
    by_look.get_or_insert(look_of(entry, schema), Set()).add(entry.offer.item.wine_id)
  }

  by_look.map((_, ids) => ids.keys()).filter(ids => ids.size > 1)
}

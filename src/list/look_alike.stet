// Finds the wines that a customer couldn't tell apart.
import /src/field { Schema }
import /src/label
import ./outline { Entry, Subject }
import ./wording

// The groups that a wine's heading is in, and its text.
data Look { groups: List<Subject>, text: Text }

// Prefixes and suffixes are printed as they were typed, so the whole text is tidied.
fn look_of(entry: Entry, schema: Schema) -> Look {
  depth = entry.headings.size - 1
  Look {
    groups: entry.headings[..depth].map(heading => heading.subject),
    text: label.tidied(wording.heading_text(entry.headings[depth], schema)),
  }
}

// Returns the ids of each set of wines that look alike in a group, all in the list's order.
pub fn wines(entries: [Entry], schema: Schema) -> List<List<Text>> {
  sharing_a_look(entries.map(entry => (entry.oldest().item.wine_id, look_of(entry, schema))))
}

fn sharing_a_look(listed: [(Text, Look)]) -> List<List<Text>> {
  // Two wines that share a look are reported together.
  claim every (one, look) in listed {
    every (other, its_look) in listed {
      if one != other and look == its_look {
        any ids in result { ids.has(one) and ids.has(other) }
      }
    }
  }

  // No others are.
  claim every ids in result {
    ids.size > 1 and ids.all_distinct(id => id) and any (_, look) in listed {
      every id in ids { listed.has((id, look)) }
    }
  }

  var by_look = Map<Look, Set<Text>>()
  for done, (id, look) in listed {
    invariant every (earlier, its_look) in listed[..done] {
      by_look.get(its_look) is some(ids) and ids.has(earlier)
    }

    invariant every key, ids in by_look {
      every member in ids { listed.has((member, key)) }
    }

    by_look.get_or_insert(look, Set()).add(id)
  }

  by_look.map((_, ids) => ids.keys()).filter(ids => ids.size > 1)
}

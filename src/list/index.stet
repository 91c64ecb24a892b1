// Makes a list's index from its finished pages. The index comes after them, so it can't move them.
import text_search
import /src/field { Schema }
import /src/template { Template }
import ./paging { Block, Line, Page }
import ./selection { Offer }
import ./typeset
import ./wording

const title = "Index"

pub data IndexEntry { term: Text, pages: List<Int> }

pub fn entries(
  pages: [Page],
  offers: [Offer],
  layout: Template,
  schema: Schema,
) -> List<IndexEntry> {
  terms_by_bottle = Map.of(offers, offer => (offer.item.bottle_id, terms_of(offer, layout, schema)))
  terms_by_page = pages.map(page => {
    ids = page.lines.filter_map(line => line.bottle_id)
    ids.flat_map(id => terms_by_bottle.get(id) else panic("only offers are printed"))
  })

  pages_by_term(terms_by_page)
    .map((term, numbers) => IndexEntry { term, pages: numbers })
    .sorted_by(entry => (text_search.fold(entry.term), entry.term))
}

fn terms_of(offer: Offer, layout: Template, schema: Schema) -> List<Text> {
  layout.index_by.filter_map(
    name => typeset.value_text(try offer.item.values.get(name), schema.field(name))
  )
}

spec fn cites(index: Map<Text, List<Int>>, term: Text, number: Int) -> Bool {
  index.get(term) is some(numbers) and numbers.has(number)
}

fn pages_by_term(terms_by_page: [List<Text>]) -> Map<Text, List<Int>> {
  claim every term: Text {
    every number: Int {
      cites(result, term, number)
        == (1 <= number <= terms_by_page.size and terms_by_page[number - 1].has(term))
    }
  }

  var index = Map<Text, List<Int>>()
  for at, terms in terms_by_page { add_page(edit index, terms, at + 1) }

  index
}

fn add_page(edit index: Map<Text, List<Int>>, terms: [Text], page: Int) {
  claim every term: Text {
    every number: Int {
      cites(index, term, number)
        == (cites(old index, term, number) or (number == page and terms.has(term)))
    }
  }

  for at, found in terms {
    invariant every term: Text {
      every number: Int {
        cites(index, term, number)
          == (cites(old index, term, number) or (number == page and terms[..at].has(term)))
      }
    }

    edit numbers = index.get_or_insert(found, [])
    if numbers.last() != page { numbers.push(page) }
  }
}

// An entry stays on one page, unless it's longer than a page.
pub fn blocks(index: [IndexEntry], width: Int, room: Int) -> List<Block> {
  var found = List<Block>()
  for entry in index {
    rows = typeset.wrap("{entry.term} : {page_ranges(entry.pages)}", 2, width)
    for part in rows.chunks(room - 1) {
      body = part.map(text => Line { kind: :index, text })
      found.push(
        if found.is_empty() {
          Block { repeated: [], headings: [Line { kind: :heading, text: title }], body }
        } else {
          Block {
            repeated: [Line { kind: :heading, text: title + wording.continued }],
            headings: [],
            body,
          }
        }
      )
    }
  }

  found
}

// As in "2, 5-7".
fn page_ranges(numbers: [Int]) -> Text {
  var ranges = List<Text>(), start = 0
  for at, number in numbers {
    if numbers.get(at + 1) == number + 1 { continue }
    ranges.push(if start == at { "{number}" } else { "{numbers[start]}-{number}" })
    start = at + 1
  }

  ranges.join(", ")
}

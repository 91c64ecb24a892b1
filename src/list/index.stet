// Makes a list's index from its finished pages. The index comes after them, so it can't move them.
import text_search
import /src/field { Schema }
import /src/label
import /src/template { Template }
import ./paging { Block, Line, Page }
import ./reading
import ./selection { Item, Offer }
import ./typeset
import ./wording

const title = "Index"

pub data IndexEntry { term: Text, pages: List<Int> }

pub spec fn has_term(item: Item, term: Text, layout: Template, schema: Schema) -> Bool {
  any name in layout.index_by { prints_as(item, name, term, schema) }
}

spec fn prints_as(item: Item, name: Text, term: Text, schema: Schema) -> Bool {
  item.values.get(name) is some(value)
    and schema.fields.get(name) is some(definition)
    and label.tidied(typeset.value_text(value, definition)) == term
}

pub spec fn is_cited(index: [IndexEntry], term: Text, number: Int) -> Bool {
  any entry in index { entry.term == term and entry.pages.has(number) }
}

// Whether each term has one entry, whose pages are in order with none repeated.
pub spec fn is_tidy(index: [IndexEntry]) -> Bool {
  index.all_distinct(entry => entry.term) and every entry in index { is_rising(entry.pages) }
}

spec fn is_rising(numbers: [Int]) -> Bool {
  numbers.size > 0 and every at in 1..numbers.size { numbers[at - 1] < numbers[at] }
}

// Whether these lines have the price of a bottle that has the term.
pub spec fn is_on(
  lines: [Line],
  term: Text,
  items: [Item],
  layout: Template,
  schema: Schema,
) -> Bool {
  any line in lines {
    any item in items {
      line.bottle_ids.has(item.bottle_id) and has_term(item, term, layout, schema)
    }
  }
}

pub fn entries(
  pages: [Page],
  offers: [Offer],
  layout: Template,
  schema: Schema,
) -> List<IndexEntry> {
  spec items = offers.map(offer => offer.item)
  proved require offers.all_distinct(offer => offer.item.bottle_id)
  claim is_tidy(result)
  claim every term: Text {
    every number: Int {
      is_cited(result, term, number)
        == (1 <= number <= pages.size
          and is_on(pages[number - 1].lines, term, items, layout, schema))
    }
  }

  terms_by_bottle = Map.of(offers, offer => (offer.item.bottle_id, terms_of(offer, layout, schema)))
  prove every offer in offers {
    terms_by_bottle.get(offer.item.bottle_id) is some(terms) and every term: Text {
      terms.has(term) == has_term(offer.item, term, layout, schema)
    }
  }

  var terms_by_page = List<List<Text>>()
  for done, page in pages {
    // Each page so far has just the terms of the bottles that are on it.
    invariant terms_by_page.size == done and every at, terms in terms_by_page {
      every term: Text {
        terms.has(term) == is_on(pages[at].lines, term, items, layout, schema)
      }
    }

    terms = terms_in(page.lines, terms_by_bottle)
    prove every term: Text {
      terms.has(term) == is_on(page.lines, term, items, layout, schema)
    }

    terms_by_page.push(terms)
  }

  in_order(pages_by_term(terms_by_page))
}

// A prefix or a suffix is saved as it was typed, so the whole term is tidied.
fn terms_of(offer: Offer, layout: Template, schema: Schema) -> List<Text> {
  claim every term: Text {
    result.has(term) == has_term(offer.item, term, layout, schema)
  }

  var terms = List<Text>()
  for at, name in layout.index_by {
    invariant every term: Text {
      terms.has(term)
        == any earlier in layout.index_by[..at] { prints_as(offer.item, earlier, term, schema) }
    }

    if offer.item.values.get(name) is some(value) {
      terms.push(label.tidied(typeset.value_text(value, schema.field(name))))
    }
  }

  terms
}

fn terms_in(lines: [Line], terms_by_bottle: Map<Text, List<Text>>) -> List<Text> {
  claim every term: Text {
    result.has(term) == any line in lines {
      any id in line.bottle_ids { terms_by_bottle.get(id) is some(terms) and terms.has(term) }
    }
  }

  ids = lines.flat_map(line => line.bottle_ids)
  ids.flat_map(id => terms_by_bottle.get(id) else panic("only offers are printed"))
}

fn in_order(index: Map<Text, List<Int>>) -> List<IndexEntry> {
  claim if every _, numbers in index { is_rising(numbers) } { is_tidy(result) }
  claim every term: Text {
    every number: Int { is_cited(result, term, number) == cites(index, term, number) }
  }

  index
    .map((term, numbers) => IndexEntry { term, pages: numbers })
    .sorted_by(entry => (text_search.fold(entry.term), entry.term))
}

spec fn cites(index: Map<Text, List<Int>>, term: Text, number: Int) -> Bool {
  index.get(term) is some(numbers) and numbers.has(number)
}

spec fn rises_to(index: Map<Text, List<Int>>, last: Int) -> Bool {
  every _, numbers in index { is_rising(numbers) and numbers[numbers.size - 1] <= last }
}

fn pages_by_term(terms_by_page: [List<Text>]) -> Map<Text, List<Int>> {
  claim every term: Text {
    every number: Int {
      cites(result, term, number)
        == (1 <= number <= terms_by_page.size and terms_by_page[number - 1].has(term))
    }
  }

  claim rises_to(result, terms_by_page.size)

  var index = Map<Text, List<Int>>()
  for at, terms in terms_by_page { add_page(edit index, terms, at + 1) }

  index
}

fn add_page(edit index: Map<Text, List<Int>>, terms: [Text], page: Int) {
  claim if rises_to(old index, page - 1) { rises_to(index, page) }
  claim every term: Text {
    every number: Int {
      cites(index, term, number)
        == (cites(old index, term, number) or (number == page and terms.has(term)))
    }
  }

  for at, found in terms {
    invariant if rises_to(old index, page - 1) { rises_to(index, page) }
    invariant every term: Text {
      every number: Int {
        cites(index, term, number)
          == (cites(old index, term, number) or (number == page and terms[..at].has(term)))
      }
    }

    edit numbers = index.get_or_insert(found, [])
    if numbers.last() != page { numbers.push(page) }
  }
}

pub spec fn is_index_block(block: Block, width: Int, room: Int) -> Bool {
  block.lines().size <= room
    and wording.all_fit(block.lines(), width)
    and every line in block.lines() { reading.is_plain(line) }
}

// An entry stays on one page, unless it's longer than a page.
pub fn blocks(index: [IndexEntry], width: Int, room: Int) -> List<Block> {
  proved require width >= 40 and room >= 2
  claim every block in result { is_index_block(block, width, room) }

  var found = List<Block>()
  for entry in index {
    rows = typeset.wrap("{entry.term} : {page_ranges(entry.pages)}", 2, width)
    for part in rows.chunks(room - 1) {
      body = part.map(text => Line { kind: :index, text })
      found.push(
        if found.is_empty() {
          Block { repeated: [], headings: [Line { kind: :heading, text: title }], body }
        } else {
          Block {
            repeated: [Line { kind: :heading, text: title + wording.continued }],
            headings: [],
            body,
          }
        }
      )
    }
  }

  found
}

// As in "2, 5-7".
fn page_ranges(numbers: [Int]) -> Text {
  runs(numbers)
    .map(run => if run.first == run.last { "{run.first}" } else { "{run.first}-{run.last}" })
    .join(", ")
}

data Run { first: Int, last: Int }

spec fn covers(found: [Run], number: Int) -> Bool {
  any run in found { run.first <= number <= run.last }
}

fn runs(numbers: [Int]) -> List<Run> {
  claim every number: Int { covers(result, number) == numbers.has(number) }

  var found = List<Run>()
  for next in numbers {
    if found.last() is some(run) and run.first <= run.last and run.last + 1 == next {
      found[found.size - 1].last = next
    } else {
      found.push(Run { first: next, last: next })
    }
  }

  found
}

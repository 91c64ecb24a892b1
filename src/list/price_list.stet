// Makes a whole price list, by way of the other modules in this folder.
import json { Json }
import /src/field { Schema }
import /src/template { Customer, PageSize, Template }
import ./columns { columns }
import ./index { IndexEntry }
import ./joining
import ./look_alike
import ./ordering
import ./outline { Entry }
import ./paging { Block, Line, Page }
import ./reading { Sighting, is_plain, read_from_top }
import ./selection { Item, Offer }
import ./typeset
import ./wording

part proofs/price_list

pub data NumberedPage { number: Int, lines: List<Line> }

// `unpriced` has the ids of the bottles that were left off only for want of a price, and
// `look_alike` those of each set of wines whose headings have the same text in one group.
pub data PriceList {
  customer: Customer,
  pages: List<NumberedPage>,
  index: List<IndexEntry>,
  unpriced: List<Text>,
  look_alike: List<List<Text>>,
}

pub PriceList is Json

pub data PageTooShort { bottle_id: Text, lines_needed: Int }

// The title, and a rule beneath it.
const header_height = 2

spec fn lines_of(pages: [NumberedPage]) -> [Line] { pages.flat_map(page => page.lines) }

// Whether a line shows an item at its customer's price, under headings that are true of it.
spec fn is_true_to(seen: Sighting, item: Item, layout: Template) -> Bool {
  selection.price_meant(item, layout) is some(price)
    and wording.shows_price(seen.line, price)
    and outline.has_every_level(seen.headings, layout)
    and every heading in seen.headings { outline.is_true_of(heading, item) }
}

// Whether someone who reads down to any bottle's line finds its price and its headings right.
spec fn reads_truly(lines: [Line], items: [Item], layout: Template) -> Bool {
  every at, line in lines {
    every item in items {
      if line.bottle_ids.has(item.bottle_id) {
        is_true_to(Sighting { line, headings: read_from_top(lines[..at]).open }, item, layout)
      }
    }
  }
}

// Whether a line has several bottles only if the template asks for that, and then only those of one
// wine, size, description and price.
spec fn is_fairly_shared(line: Line, items: [Item], layout: Template) -> Bool {
  (layout.join_vintages or line.bottle_ids.size <= 1) and every one in items {
    every other in items {
      if line.bottle_ids.has(one.bottle_id) and line.bottle_ids.has(other.bottle_id) {
        joining.are_alike(one, other, layout)
          and selection.price_meant(one, layout) == selection.price_meant(other, layout)
      }
    }
  }
}

// Whether an index cites just the pages on which each term has a bottle.
spec fn is_exact(
  entries: [IndexEntry],
  pages: [NumberedPage],
  items: [Item],
  layout: Template,
  schema: Schema,
) -> Bool {
  every term: Text {
    every number: Int {
      index.is_cited(entries, term, number)
        == (1 <= number <= pages.size
          and index.is_on(pages[number - 1].lines, term, items, layout, schema))
    }
  }
}

spec fn is_sound(page: NumberedPage, number: Int, size: PageSize) -> Bool {
  page.number == number
    and 0 < page.lines.size <= size.lines
    and page.lines[0].text.bytes.ends_with("p. ".bytes + signed_decimal(number))
    and page.lines[page.lines.size - 1].kind is :bottle | :index
    and every line in page.lines { columns(line.text) <= size.width }
}

// Whether a refusal names the first of the entries that need most lines, and has that height.
spec fn names_tallest(short: PageTooShort, entries: [Entry], blocks: [Block]) -> Bool {
  entries.size == blocks.size and any at, block in blocks {
    short.bottle_id == entries[at].offers[0].item.bottle_id
      and short.lines_needed == 2 + block.lines().size
      and blocks.all(other => other.lines().size <= block.lines().size)
      and blocks[..at].all(earlier => earlier.lines().size < block.lines().size)
  }
}

pub fn make(items: [Item], layout: Template, schema: Schema) -> PriceList {
  proved require items.all_distinct(item => item.bottle_id)

  // Each qualifying bottle is on the list once, and no other is.
  claim if succeeds {
    is_permutation(
      lines_of(result.pages).flat_map(line => line.bottle_ids),
      items.filter(item => selection.qualifies(item, layout)).map(item => item.bottle_id),
    )
  }

  claim if succeeds {
    every line in lines_of(result.pages) { is_fairly_shared(line, items, layout) }
  }

  // It reads truly from cover to cover, and so does any page on its own.
  claim if succeeds { reads_truly(lines_of(result.pages), items, layout) }
  claim if succeeds {
    every page in result.pages { reads_truly(page.lines, items, layout) }
  }

  claim if succeeds {
    every at, page in result.pages { is_sound(page, at + 1, layout.page) }
  }

  claim if succeeds {
    index.is_tidy(result.index) and is_exact(result.index, result.pages, items, layout, schema)
  }

  // A bottle that the template asks for is never left off without being reported.
  claim if succeeds {
    result.unpriced
      == items
        .filter(
          item => selection.is_asked_for(item, layout) and not selection.qualifies(item, layout)
        )
        .map(item => item.bottle_id)
  }

  // A list is only refused if some bottle and its headings are too tall for the top of a page.
  claim fails
    == wording.blocks(outline.entries(sorted_offers(items, layout, schema), layout), layout, schema)
      .any(block => 2 + block.lines().size > layout.page.lines)
  claim if fails short {
    listed = outline.entries(sorted_offers(items, layout, schema), layout)
    names_tallest(short, listed, wording.blocks(listed, layout, schema))
  }

  offers = sorted_offers(items, layout, schema)
  entries = outline.entries(offers, layout)
  blocks = wording.blocks(entries, layout, schema)

  room = layout.page.lines - header_height
  if blocks.find_max_by(block => block.height()) is some(tallest)
      and blocks[tallest].height() > room {
    fail PageTooShort {
      bottle_id: entries[tallest].oldest().item.bottle_id,
      lines_needed: blocks[tallest].height() + header_height,
    }
  }

  pages = paging.paginate(blocks, room)
  index_entries = index.entries(pages, offers, layout, schema)
  index_pages = paging.paginate(index.blocks(index_entries, layout.page.width, room), room)
  proof pages_keep(pages, line => columns(line.text) <= layout.page.width)
  proof pages_keep(index_pages, line => columns(line.text) <= layout.page.width)
  proof pages_keep(index_pages, line => is_plain(line))
  proof index_is_skipped(pages, index_pages)
  spec front = pages
  spec back = index_pages
  finished = numbered(pages + index_pages, layout)
  proof numbering_is_skipped(finished, front + back)
  proof shows_entries(lines_of(finished), entries, offers, items, layout)
  proof pages_stand_alone(finished, front, back)
  proof each_reads_truly(finished, items, layout)
  proof index_stays_exact(index_entries, finished, front, back, offers, items, layout, schema)
  PriceList {
    customer: layout.customer,
    pages: finished,
    index: index_entries,
    unpriced: selection.unpriced(items, layout),
    look_alike: look_alike.wines(entries, schema),
  }
}

fn sorted_offers(items: [Item], layout: Template, schema: Schema) -> List<Offer> {
  claim are_offers_of(result, items, layout)
  claim if items.all_distinct(item => item.bottle_id) {
    result.all_distinct(offer => offer.item.bottle_id)
  }

  var offers = selection.offers(items, layout)
  ordering.sort(edit offers, layout, schema)
  offers
}

fn numbered(take pages: List<Page>, layout: Template) -> List<NumberedPage> {
  claim result.size == (old pages).size
  claim every at, page in result {
    is_numbered(page, (old pages)[at], at + 1, layout.page.width)
  }

  var done = List<NumberedPage>()
  for at, page in take pages {
    done.push(NumberedPage { number: at + 1, lines: header(at + 1, layout) + page.lines })
  }

  done
}

fn header(number: Int, layout: Template) -> List<Line> {
  claim is_header(result, number, layout.page.width)

  [
    Line {
      kind: :title,
      text: typeset.title_line(layout.title.words, "p. {number}", layout.page.width),
    },
    Line { kind: :title, text: "-".repeat(layout.page.width) },
  ]
}

// The pages as plain text, with a form feed between each and the next.
pub fn PriceList.plain_text(self) -> Text {
  @pages.map(page => page.lines.map(line => "{line.text}\n").join("")).join("\u{c}")
}

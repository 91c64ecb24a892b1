// Joins the claims of each step into those of the finished list.
part of price_list

spec fn are_offers_of(offers: [Offer], items: [Item], layout: Template) -> Bool {
  is_permutation(
    offers.map(offer => offer.item),
    items.filter(item => selection.qualifies(item, layout)),
  ) and every offer in offers { selection.price_meant(offer.item, layout) == offer.price }
}

spec fn is_offer_of(offer: Offer, items: [Item], layout: Template) -> Bool {
  selection.price_meant(offer.item, layout) == offer.price and every item in items {
    if item.bottle_id == offer.item.bottle_id { identical(item, offer.item) }
  }
}

spec fn is_numbered(numbered_page: NumberedPage, page: Page, number: Int, width: Int) -> Bool {
  numbered_page.number == number
    and adds_header(numbered_page, page)
    and is_header(numbered_page.lines[..header_height], number, width)
}

spec fn adds_header(numbered_page: NumberedPage, page: Page) -> Bool {
  numbered_page.lines.size == header_height + page.lines.size
    and numbered_page.lines[header_height..] == page.lines
    and every line in numbered_page.lines[..header_height] { is_plain(line) }
}

spec fn is_header(lines: [Line], number: Int, width: Int) -> Bool {
  lines.size == header_height
    and lines[0].text.bytes.ends_with("p. ".bytes + signed_decimal(number))
    and every line in lines { is_plain(line) and columns(line.text) <= width }
}

// What's true of a blank line and of each block's lines is true of each page's.
proof fn pages_keep(pages: [Page], holds: fn(Line) -> Bool) {
  require holds(Line { kind: :blank, text: "" })
  require every page in pages { page.lines == paging.laid_out(page.blocks) }
  require every block in pages.flat_map(page => page.blocks) {
    every line in block.lines() { holds(line) }
  }

  claim every page in pages {
    every line in page.lines { holds(line) }
  }

  prove every page in pages {
    every line in page.lines { holds(line) }
  } by {
    page_keeps(page.blocks, holds)
  }
}

proof fn page_keeps(blocks: [Block], holds: fn(Line) -> Bool) {
  require holds(Line { kind: :blank, text: "" })
  require every block in blocks {
    every line in block.lines() { holds(line) }
  }

  claim every line in paging.laid_out(blocks) { holds(line) }
  decreases blocks.size

  if blocks.size > 1 { page_keeps(blocks[..blocks.size - 1], holds) }
}

proof fn numbering_is_skipped(finished: [NumberedPage], pages: [Page]) {
  require finished.size == pages.size,
    every at, numbered_page in finished { adds_header(numbered_page, pages[at]) }
  claim read_from_top(lines_of(finished)) == read_from_top(pages.flat_map(page => page.lines))
  decreases finished.size

  if finished.last() is some(numbered_page) {
    last = finished.size - 1
    top = reading.Reading { open: [], seen: [] }
    above = lines_of(finished[..last])
    numbering_is_skipped(finished[..last], pages[..last])
    reading.reads_on(top, above, numbered_page.lines)
    reading.reads_on(read_from_top(above), numbered_page.lines[..header_height], pages[last].lines)
    reading.reads_on(top, pages[..last].flat_map(page => page.lines), pages[last].lines)
  }
}

proof fn index_is_skipped(pages: [Page], index_pages: [Page]) {
  require every page in index_pages {
    every line in page.lines { is_plain(line) }
  }

  claim read_from_top((pages + index_pages).flat_map(page => page.lines))
    == read_from_top(pages.flat_map(page => page.lines))

  (first, second) = (pages.flat_map(page => page.lines), index_pages.flat_map(page => page.lines))
  reading.reads_on(reading.Reading { open: [], seen: [] }, first, second)
  reading.skips_plain(read_from_top(first), second)
}

// A reader sees each line that has a bottle's id, and no other.
proof fn sees_each_price(lines: [Line]) {
  claim read_from_top(lines).seen.flat_map(seen => seen.line.bottle_ids)
    == lines.flat_map(line => line.bottle_ids)
  claim every at, line in lines {
    if line.bottle_ids.size > 0 {
      read_from_top(lines).seen.has(Sighting { line, headings: read_from_top(lines[..at]).open })
    }
  }

  decreases lines.size

  if lines.size > 0 { sees_each_price(lines[..lines.size - 1]) }
}

proof fn offered_item(offers: [Offer], items: [Item], layout: Template) {
  require items.all_distinct(item => item.bottle_id), are_offers_of(offers, items, layout)
  claim every offer in offers {
    any item in items { identical(item, offer.item) }
  }

  claim every offer in offers {
    every item in items {
      if item.bottle_id == offer.item.bottle_id { identical(item, offer.item) }
    }
  }
}

proof fn shows_entry(seen: Sighting, entry: Entry, items: [Item], layout: Template) {
  require wording.is_line_for(seen.line, entry), seen.headings == entry.headings
  require outline.is_sound(entry, layout)
  require every offer in entry.offers { is_offer_of(offer, items, layout) }
  claim is_fairly_shared(seen.line, items, layout)
  claim every item in items {
    if seen.line.bottle_ids.has(item.bottle_id) { is_true_to(seen, item, layout) }
  }
}

proof fn shows_entries(
  lines: [Line],
  entries: [Entry],
  offers: [Offer],
  items: [Item],
  layout: Template,
) {
  require items.all_distinct(item => item.bottle_id), are_offers_of(offers, items, layout)
  require is_permutation(outline.offers_in(entries), offers)
  require every entry in entries { outline.is_sound(entry, layout) }
  require wording.reads_as(lines, entries)
  claim is_permutation(
    lines.flat_map(line => line.bottle_ids),
    items.filter(item => selection.qualifies(item, layout)).map(item => item.bottle_id),
  )
  claim reads_truly(lines, items, layout)
  claim every line in lines { is_fairly_shared(line, items, layout) }
  claim every line in lines {
    every id in line.bottle_ids {
      any offer in offers { offer.item.bottle_id == id }
    }
  }

  sees_each_price(lines)
  offered_item(offers, items, layout)
  listed = outline.offers_in(entries)
  prove lines.flat_map(line => line.bottle_ids)
      == listed.map(offer => offer.item).map(item => item.bottle_id) by {
    sees_each_id(read_from_top(lines).seen, entries)
  }

  permutation_map(listed, offers, offer => offer.item)
  prints_only_offers(lines, offers)
  permutation_all(listed, offers, offer => is_offer_of(offer, items, layout))
  prove every entry in entries {
    every offer in entry.offers { is_offer_of(offer, items, layout) }
  }

  prove every at, seen in read_from_top(lines).seen {
    is_fairly_shared(seen.line, items, layout) and every item in items {
      if seen.line.bottle_ids.has(item.bottle_id) { is_true_to(seen, item, layout) }
    }
  } by {
    shows_entry(seen, entries[at], items, layout)
  }
}

proof fn prints_only_offers(lines: [Line], offers: [Offer]) {
  spec printed = lines.flat_map(line => line.bottle_ids)

  require is_permutation(printed, offers.map(offer => offer.item.bottle_id))

  claim every line in lines {
    every id in line.bottle_ids {
      any offer in offers { offer.item.bottle_id == id }
    }
  }
}

proof fn sees_each_id(sightings: [Sighting], entries: [Entry]) {
  require sightings.size == entries.size
  require every at, entry in entries {
    sightings[at].line.bottle_ids == entry.offers.map(offer => offer.item.bottle_id)
  }

  claim sightings.flat_map(seen => seen.line.bottle_ids)
    == outline.offers_in(entries).map(offer => offer.item.bottle_id)
  decreases entries.size

  if entries.size > 0 {
    sees_each_id(sightings[..entries.size - 1], entries[..entries.size - 1])
  }
}

proof fn page_starts_outermost(blocks: [Block]) {
  require every block in blocks { reading.starts_outermost(block.lines()) }
  claim blocks.is_empty() or reading.starts_outermost(paging.laid_out(blocks))
  decreases blocks.size

  if blocks.size > 1 { page_starts_outermost(blocks[..blocks.size - 1]) }
}

proof fn pages_stand_alone(finished: [NumberedPage], pages: [Page], index_pages: [Page]) {
  require finished.size == pages.size + index_pages.size
  require every at, numbered_page in finished {
    adds_header(numbered_page, (pages + index_pages)[at])
  }

  require every page in pages { page.lines == paging.laid_out(page.blocks) }
  require every block in pages.flat_map(page => page.blocks) {
    reading.starts_outermost(block.lines())
  }

  require every page in index_pages {
    every line in page.lines { is_plain(line) }
  }

  claim every numbered_page in finished { reading.stands_alone(numbered_page.lines) }

  prove every page in pages {
    page.lines.is_empty() or reading.starts_outermost(page.lines)
  } by {
    page_starts_outermost(page.blocks)
  }
}

// The last page reads as truly without those above it, and they without it.
proof fn tears_off(above: [Line], lines: [Line], items: [Item], layout: Template) {
  require reads_truly(above + lines, items, layout), reading.stands_alone(lines)
  claim reads_truly(above, items, layout) and reads_truly(lines, items, layout)

  whole = above + lines
  prove every at, line in lines {
    whole[above.size + at] == line
      and (line.bottle_ids.is_empty()
        or read_from_top(whole[..above.size + at]).open == read_from_top(lines[..at]).open)
  } by {
    prove whole[..above.size + at] == above + lines[..at]
    reading.reads_on(reading.Reading { open: [], seen: [] }, above, lines[..at])
    reading.starts_afresh(read_from_top(above), lines[..at])
  }
}

proof fn each_reads_truly(finished: [NumberedPage], items: [Item], layout: Template) {
  require reads_truly(lines_of(finished), items, layout)
  require every numbered_page in finished { reading.stands_alone(numbered_page.lines) }
  claim every numbered_page in finished { reads_truly(numbered_page.lines, items, layout) }
  decreases finished.size

  if finished.last() is some(last) {
    earlier = finished[..finished.size - 1]
    tears_off(lines_of(earlier), last.lines, items, layout)
    each_reads_truly(earlier, items, layout)
  }
}

proof fn index_stays_exact(
  entries: [IndexEntry],
  finished: [NumberedPage],
  pages: [Page],
  index_pages: [Page],
  offers: [Offer],
  items: [Item],
  layout: Template,
  schema: Schema,
) {
  spec offered = offers.map(offer => offer.item)

  require items.all_distinct(item => item.bottle_id), are_offers_of(offers, items, layout)
  require finished.size == pages.size + index_pages.size
  require every at, numbered_page in finished {
    adds_header(numbered_page, (pages + index_pages)[at])
  }

  require every page in index_pages {
    every line in page.lines { is_plain(line) }
  }

  require every line in lines_of(finished) {
    every id in line.bottle_ids {
      any offer in offers { offer.item.bottle_id == id }
    }
  }

  require every term: Text {
    every number: Int {
      index.is_cited(entries, term, number)
        == (1 <= number <= pages.size
          and index.is_on(pages[number - 1].lines, term, offered, layout, schema))
    }
  }

  claim is_exact(entries, finished, items, layout, schema)

  offered_item(offers, items, layout)
}

// Makes a whole price list, by way of the other modules in this folder.
import json { Json }
import unicode
import /src/field { Schema }
import /src/template { Customer, Template }
import ./index { IndexEntry }
import ./ordering
import ./outline
import ./paging { Line }
import ./selection { Item }
import ./typeset
import ./wording

pub data NumberedPage { number: Int, lines: List<Line> }

// `unpriced` has the ids of the bottles that were left off only for want of a price.
pub data PriceList {
  customer: Customer,
  pages: List<NumberedPage>,
  index: List<IndexEntry>,
  unpriced: List<Text>,
}

pub PriceList is Json

pub data PageTooShort { bottle_id: Text, lines_needed: Int }

// The title, and a rule beneath it.
const header_height = 2

pub fn make(items: [Item], layout: Template, schema: Schema) -> PriceList {
  proved require items.all_distinct(item => item.bottle_id)

  var offers = selection.offers(items, layout)
  ordering.sort(edit offers, layout, schema)
  blocks = wording.blocks(outline.entries(offers, layout), layout, schema)

  room = layout.page.lines - header_height
  if blocks.find_max_by(block => block.height()) is some(tallest)
      and blocks[tallest].height() > room {
    fail PageTooShort {
      bottle_id: offers[tallest].item.bottle_id,
      lines_needed: blocks[tallest].height() + header_height,
    }
  }

  pages = paging.paginate(blocks, room)
  index_entries = index.entries(pages, offers, layout, schema)
  index_pages = paging.paginate(index.blocks(index_entries, layout.page.width, room), room)
  PriceList {
    customer: layout.customer,
    pages: numbered(pages + index_pages, layout),
    index: index_entries,
    unpriced: selection.unpriced(items, layout),
  }
}

fn numbered(take pages: List<paging.Page>, layout: Template) -> List<NumberedPage> {
  var done = List<NumberedPage>()
  for page in take pages {
    number = done.size + 1
    lines = header(number, layout) + page.lines
    if lines.any(line => unicode.display_width(line.text) > layout.page.width) {
      panic("a line is wider than its page")
    }

    done.push(NumberedPage { number, lines })
  }

  done
}

fn header(number: Int, layout: Template) -> List<Line> {
  [
    Line {
      kind: :title,
      text: typeset.title_line(layout.title.words, "p. {number}", layout.page.width),
    },
    Line { kind: :title, text: "-".repeat(layout.page.width) },
  ]
}

// The pages as plain text, with a form feed between each and the next.
pub fn PriceList.plain_text(self) -> Text {
  @pages.map(page => page.lines.map(line => "{line.text}\n").join("")).join("\u{c}")
}

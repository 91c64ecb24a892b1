// Turns a list's outline into lines of text.
import /src/cellar { Price }
import /src/field { Schema }
import /src/template { Template }
import ./columns { columns }
import ./outline { Detail, Entry, Heading }
import ./paging { Block, Kind, Line, Placed }
import ./reading { is_body, is_heading, opens, read_from_top, repeats_truly, unbroken }
import ./typeset

const indent_per_level = 2
const no_value = "Non précisé"
pub const continued = " (suite)"

// A heading that's already been printed, with the lines that repeat it at the top of a page.
data OpenHeading { heading: Frozen<Heading>, repeat: List<Line> }

// Whether dots lead to this price at the end of a line.
pub spec fn shows_price(line: Line, price: Price) -> Bool {
  line.text.bytes.ends_with(". ".bytes + typeset.price_text(price).bytes)
}

pub spec fn is_line_for(line: Line, entry: Entry) -> Bool {
  line.bottle_ids == entry.offers.map(offer => offer.item.bottle_id)
    and shows_price(line, entry.offers[0].price)
}

pub spec fn all_fit(lines: [Line], width: Int) -> Bool {
  every line in lines { columns(line.text) <= width }
}

// Whether a reader finds each entry in turn, at its price and under just its own headings.
pub spec fn reads_as(lines: [Line], entries: [Entry]) -> Bool {
  seen = read_from_top(lines).seen
  seen.size == entries.size and every at, entry in entries {
    is_line_for(seen[at].line, entry) and seen[at].headings == entry.headings
  }
}

// Returns a block for each entry.
pub fn blocks(entries: [Entry], layout: Template, schema: Schema) -> List<Block> {
  proved require every entry in entries { entry.headings.size == layout.group_by.size + 1 }

  claim reads_as(unbroken(result), entries) and repeats_truly(result)

  // A page that starts at a block has all of its headings.
  claim result.size == entries.size and every at, block in result {
    read_from_top(block.repeated + block.headings).open == entries[at].headings
  }

  claim every block in result { reading.starts_outermost(block.lines()) }
  claim every block in result { all_fit(block.lines(), layout.page.width) }

  var found = List<Block>(), open = List<OpenHeading>()
  for done, entry in entries {
    // The blocks so far read as their entries, and `open` has the headings that a reader is under.
    invariant reads_as(unbroken(found), entries[..done]) and repeats_truly(found)
    invariant open.map(earlier => earlier.heading) == read_from_top(unbroken(found)).open
    invariant found.size == done and every at, block in found {
      read_from_top(block.repeated + block.headings).open == entries[at].headings
    }

    var kept = 0
    while kept < open.size and open[kept].heading == entry.headings[kept] { kept += 1 }
    open.truncate(kept)
    repeated = open.flat_map(earlier => earlier.repeat)
    proof repeats_open(open, layout.page.width)

    var headings = List<Line>()
    for depth in kept..entry.headings.size {
      // These lines open the entry's new headings, as far in as `depth`.
      invariant opens(headings, entry.headings[kept..depth], kept)
      invariant all_fit(headings, layout.page.width)
      invariant depth == 0 or reading.starts_outermost(repeated + headings)
      invariant open.map(earlier => earlier.heading) == entry.headings[..depth]

      heading = entry.headings[depth]
      lines = heading_lines(heading, "", depth, layout, schema)
      proof reading.opens_one_more(headings, entry.headings[kept..depth], kept, lines, heading)
      headings.append(lines)
      open.push(OpenHeading {
        heading,
        repeat: heading_lines(heading, continued, depth, layout, schema),
      })
    }

    block = Block { repeated, headings, body: bottle_lines(entry, layout, schema) }
    proof reading.reads_one_more(found, block, entry.headings, kept)
    found.push(block)
  }

  found
}

spec fn are_repeats(open: [OpenHeading], width: Int) -> Bool {
  every depth, earlier in open {
    is_heading(earlier.repeat, earlier.heading, depth) and all_fit(earlier.repeat, width)
  }
}

proof fn repeats_open(open: [OpenHeading], width: Int) {
  require are_repeats(open, width)
  claim opens(open.flat_map(earlier => earlier.repeat), open.map(earlier => earlier.heading), 0)
  claim all_fit(open.flat_map(earlier => earlier.repeat), width)
  claim open.is_empty() or reading.starts_outermost(open.flat_map(earlier => earlier.repeat))
  decreases open.size

  if open.last() is some(last) {
    outer = open[..open.size - 1]
    repeats_open(outer, width)
    reading.opens_one_more(
      outer.flat_map(earlier => earlier.repeat),
      outer.map(earlier => earlier.heading),
      0,
      last.repeat,
      last.heading,
    )
  }
}

fn heading_lines(
  heading: Frozen<Heading>,
  remark: Str,
  depth: Size,
  layout: Template,
  schema: Schema,
) -> List<Line> {
  claim is_heading(result, heading, depth)
  claim if depth <= 4 { all_fit(result, layout.page.width) }

  kind: Kind = if heading.subject is :wine(_, _) { :wine } else { :heading }
  states: ProofOnly<Placed?> = proof_only(Placed { heading, depth })
  typeset.wrap(heading_text(heading, schema) + remark, depth * indent_per_level, layout.page.width)
    .map(row => Line { kind, text: row, states })
}

pub fn heading_text(heading: Heading, schema: Schema) -> Text {
  (name, value) = match heading.subject {
    :group(grouped, shared) => (grouped, shared)
    :wine(_, wine_name) => ("name", wine_name)
  }

  var text: Text = if value is some(known) {
    typeset.value_text(known, schema.field(name))
  } else {
    no_value
  }

  if not heading.details.is_empty() { text += " — {details_text(heading.details, schema)}" }
  text
}

fn bottle_lines(entry: Entry, layout: Template, schema: Schema) -> List<Line> {
  proved require entry.headings.size <= 5
  claim is_body(result) and is_line_for(result[result.size - 1], entry)
  claim all_fit(result, layout.page.width)

  rows = typeset.with_leader(
    details_text(entry.own_details(layout), schema),
    typeset.price_text(entry.oldest().price),
    entry.headings.size * indent_per_level,
    layout.page.width,
  )

  var lines = rows.map(text => Line { kind: :bottle, text })
  lines[lines.size - 1].bottle_ids = entry.offers.map(offer => offer.item.bottle_id)
  lines
}

fn details_text(details: [Detail], schema: Schema) -> Text {
  details.map(detail => typeset.value_text(detail.value, schema.field(detail.name))).join(", ")
}

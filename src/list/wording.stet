// Turns a list's outline into lines of text.
import /src/field { Schema }
import /src/template { Template }
import ./outline { Detail, Entry, Heading }
import ./paging { Block, Kind, Line }
import ./typeset

const indent_per_level = 2
const no_value = "Non précisé"
pub const continued = " (suite)"

// A heading that's already been printed, with the lines that repeat it at the top of a page.
data OpenHeading { heading: Frozen<Heading>, repeat: List<Line> }

// Returns a block for each entry.
pub fn blocks(entries: [Entry], layout: Template, schema: Schema) -> List<Block> {
  var found = List<Block>(), open = List<OpenHeading>()
  for entry in entries {
    var kept = 0
    while kept < open.size and open[kept].heading == entry.headings[kept] { kept += 1 }
    open.truncate(kept)
    repeated = open.flat_map(earlier => earlier.repeat)

    var headings = List<Line>()
    for depth in kept..entry.headings.size {
      heading = entry.headings[depth]
      headings.append(heading_lines(heading, "", depth, layout, schema))
      open.push(OpenHeading {
        heading,
        repeat: heading_lines(heading, continued, depth, layout, schema),
      })
    }

    found.push(Block { repeated, headings, body: bottle_lines(entry, layout, schema) })
  }

  found
}

fn heading_lines(
  heading: Heading,
  remark: Str,
  depth: Size,
  layout: Template,
  schema: Schema,
) -> List<Line> {
  (kind, name, value) = match heading.subject {
    :group(grouped, shared) => (Kind.heading, grouped, shared)
    :wine(_, wine_name) => (Kind.wine, "name", wine_name)
  }

  var text: Text = if value is some(known) {
    typeset.value_text(known, schema.field(name))
  } else {
    no_value
  }

  if not heading.details.is_empty() { text += " — {details_text(heading.details, schema)}" }
  typeset.wrap(text + remark, depth * indent_per_level, layout.page.width)
    .map(row => Line { kind, text: row })
}

fn bottle_lines(entry: Entry, layout: Template, schema: Schema) -> List<Line> {
  rows = typeset.with_leader(
    details_text(entry.own_details(layout), schema),
    typeset.price_text(entry.offer.price),
    entry.headings.size * indent_per_level,
    layout.page.width,
  )

  var lines = rows.map(text => Line { kind: :bottle, text })
  lines[lines.size - 1].bottle_id = entry.offer.item.bottle_id
  lines
}

fn details_text(details: [Detail], schema: Schema) -> Text {
  details.map(detail => typeset.value_text(detail.value, schema.field(detail.name))).join(", ")
}

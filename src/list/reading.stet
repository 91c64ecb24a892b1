// How a customer reads a list, for claims to use. Going down the lines, a heading holds until the
// next one that's as far out, and each price is taken to be under the headings that hold there.
import ./outline { Heading }
import ./paging { Block, Line }

// A line with a price, and the headings that it's read under, outermost first.
pub spec data Sighting { line: Line, headings: List<Frozen<Heading>> }

pub spec data Reading { open: List<Frozen<Heading>>, seen: List<Sighting> }

pub spec fn read_from_top(lines: [Line]) -> Reading { Reading { open: [], seen: [] }.after(lines) }

pub spec fn Reading.after(self, lines: [Line]) -> Reading {
  line = lines.last() else return self
  before = @after(lines[..lines.size - 1])
  if line.bottle_ids.size > 0 {
    Reading { ..before, seen: before.seen + [Sighting { line, headings: before.open }] }
  } else if line.states is some(placed) {
    Reading { ..before, open: before.open.first_items(placed.depth) + [placed.heading] }
  } else {
    before
  }
}

// Such a line changes nothing for a reader.
pub spec fn is_plain(line: Line) -> Bool { line.bottle_ids.is_empty() and line.states is none }

// The lines that the blocks would make on one endless page.
pub spec fn unbroken(blocks: [Block]) -> [Line] {
  blocks.flat_map(block => block.headings + block.body)
}

// Whether each block's repeated headings only tell a reader what they already know.
pub spec fn repeats_truly(blocks: [Block]) -> Bool {
  block = blocks.last() else return true
  earlier = blocks[..blocks.size - 1]
  so_far = read_from_top(unbroken(earlier))
  repeats_truly(earlier)
    and so_far.after(block.repeated).after(block.headings) == so_far.after(block.headings)
}

pub proof fn reads_on(start: Reading, first: [Line], second: [Line]) {
  claim start.after(first + second) == start.after(first).after(second)
  decreases second.size

  if second.size > 0 { reads_on(start, first, second[..second.size - 1]) }
}

pub proof fn skips_plain(start: Reading, lines: [Line]) {
  require every line in lines { is_plain(line) }
  claim start.after(lines) == start
}

// Such a line closes every heading that was open.
pub spec fn is_outermost(line: Line) -> Bool {
  line.bottle_ids.is_empty() and line.states is some(placed) and placed.depth == 0
}

pub spec fn starts_outermost(lines: [Line]) -> Bool { lines.size > 0 and is_outermost(lines[0]) }

pub spec fn has_outermost(lines: [Line]) -> Bool {
  any line in lines { is_outermost(line) }
}

// Whether each price is below an outermost heading, so that no earlier page has a bearing on it.
pub spec fn stands_alone(lines: [Line]) -> Bool {
  every at, line in lines { line.bottle_ids.is_empty() or has_outermost(lines[..at]) }
}

pub proof fn starts_afresh(start: Reading, lines: [Line]) {
  claim if has_outermost(lines) { start.after(lines).open == read_from_top(lines).open }
  decreases lines.size

  if lines.size > 0 { starts_afresh(start, lines[..lines.size - 1]) }
}

// A page reads as its blocks would have without the break.
proof fn page_reads_unbroken(earlier: [Block], blocks: [Block]) {
  require repeats_truly(earlier + blocks)
  claim repeats_truly(earlier)
  claim read_from_top(unbroken(earlier)).after(paging.laid_out(blocks))
    == read_from_top(unbroken(earlier + blocks))
  decreases blocks.size

  if blocks.last() is some(block) {
    above = blocks[..blocks.size - 1]
    prove (earlier + blocks)[..(earlier + blocks).size - 1] == earlier + above
    page_reads_unbroken(earlier, above)
    start = read_from_top(unbroken(earlier))
    so_far = read_from_top(unbroken(earlier + above))
    own = block.headings + block.body
    blank = [Line { kind: :blank, text: "" }]
    prove unbroken(earlier + blocks) == unbroken(earlier + above) + own
    reads_on(Reading { open: [], seen: [] }, unbroken(earlier + above), own)
    reads_on(so_far, block.repeated, own)
    reads_on(so_far, block.headings, block.body)
    reads_on(so_far.after(block.repeated), block.headings, block.body)
    reads_on(start, paging.laid_out(above), own)
    reads_on(start, paging.laid_out(above), blank)
    reads_on(start, paging.laid_out(above) + blank, own)
    skips_plain(so_far, blank)
  }
}

// No page break changes which headings a price is read under.
pub proof fn pages_read_unbroken(pages: [paging.Page]) {
  require every page in pages { page.lines == paging.laid_out(page.blocks) }
  require repeats_truly(pages.flat_map(page => page.blocks))
  claim read_from_top(pages.flat_map(page => page.lines))
    == read_from_top(unbroken(pages.flat_map(page => page.blocks)))
  decreases pages.size

  if pages.last() is some(last) {
    earlier = pages[..pages.size - 1]
    page_reads_unbroken(earlier.flat_map(page => page.blocks), last.blocks)
    pages_read_unbroken(earlier)
    reads_on(Reading { open: [], seen: [] }, earlier.flat_map(page => page.lines), last.lines)
  }
}

// Whether these lines print one heading, and nothing else.
pub spec fn is_heading(lines: [Line], heading: Frozen<Heading>, depth: Int) -> Bool {
  lines.size > 0 and every line in lines {
    line.bottle_ids.is_empty()
      and line.states is some(placed)
      and placed.heading == heading
      and placed.depth == depth
  }
}

// Whether these lines open `headings` beneath the first `depth` that were open, whatever those
// were.
pub spec fn opens(lines: [Line], headings: [Frozen<Heading>], depth: Int) -> Bool {
  if headings.is_empty() { return lines.is_empty() }
  every start: Reading {
    if 0 <= depth <= start.open.size {
      start.after(lines) == Reading { ..start, open: start.open[..depth] + headings }
    }
  }
}

pub proof fn opens_one_more(
  lines: [Line],
  headings: [Frozen<Heading>],
  depth: Int,
  more: [Line],
  heading: Frozen<Heading>,
) {
  require opens(lines, headings, depth), is_heading(more, heading, depth + headings.size)
  claim opens(lines + more, headings + [heading], depth)
}

// Whether an entry's lines end with the one that has its bottles' ids.
pub spec fn is_body(lines: [Line]) -> Bool {
  lines.size > 0
    and lines[lines.size - 1].bottle_ids.size > 0
    and every line in lines[..lines.size - 1] { is_plain(line) }
}

// Whether a block puts its bottle under `headings`, if it follows one whose first `kept` headings
// are the same.
pub spec fn is_block_under(block: Block, headings: [Frozen<Heading>], kept: Int) -> Bool {
  0 <= kept <= headings.size
    and opens(block.repeated, headings[..kept], 0)
    and opens(block.headings, headings[kept..], kept)
    and is_body(block.body)
}

pub proof fn reads_one_more(blocks: [Block], block: Block, headings: [Frozen<Heading>], kept: Int) {
  spec before = read_from_top(unbroken(blocks))

  require repeats_truly(blocks), is_block_under(block, headings, kept)
  require kept <= before.open.size and before.open[..kept] == headings[..kept]
  require kept < headings.size or kept == before.open.size

  claim repeats_truly(blocks + [block])
  claim read_from_top(unbroken(blocks + [block])) == Reading {
    open: headings,
    seen: before.seen + [Sighting { line: block.body[block.body.size - 1], headings }],
  }

  claim read_from_top(block.repeated + block.headings).open == headings

  top = Reading { open: [], seen: [] }
  headed = Reading { ..before, open: headings }
  prove before.after(block.headings) == headed
  reads_on(top, unbroken(blocks), block.headings + block.body)
  reads_on(before, block.headings, block.body)
  skips_plain(headed, block.body[..block.body.size - 1])
}

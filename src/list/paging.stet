// Breaks a list's lines into pages.
import json { Json }
import ./outline { Heading }
import ./reading { read_from_top, repeats_truly, unbroken }

// A `heading` is a group's or the index's. A wine's line is a heading too, over its bottles.
pub table Kind | is_content: Bool {
  title        | false
  blank        | false
  heading      | false
  wine         | false
  bottle       | true
  index        | true
}

// A heading, and how many others it's beneath.
pub data Placed { heading: Frozen<Heading>, depth: Size }

// A line with a price has the ids of the bottles that it's for. Each line of a group's or a wine's
// heading `states` that heading.
pub data Line {
  kind: Kind,
  text: Text,
  bottle_ids: List<Text> = [],
  states: ProofOnly<Placed?> = proof_only(none),
}

// A list can have millions of lines, so `bottle_id` is only worked out as each is written.
pub data SentLine { kind: Kind, text: Text, bottle_id: Text?, bottle_ids: List<Text> = [] }
pub SentLine is Json { omits_defaults = true }

pub Line is StandIn {
  fn stand_in(self) -> SentLine {
    SentLine { kind: @kind, text: @text, bottle_id: @bottle_ids.first(), bottle_ids: @bottle_ids }
  }

  fn from_stand_in(take sent: SentLine) -> Line? {
    Line { kind: sent.kind, text: sent.text, bottle_ids: sent.bottle_ids }
  }
}

// Lines that have to be on one page: a `body`, and the `headings` that start at it. `repeated` has
// the headings that started earlier, for when the block is first on its page.
pub data Block { repeated: List<Line>, headings: List<Line>, body: List<Line> }
  where body.size > 0,
    every line in body { line.kind.is_content },
    every line in headings { not line.kind.is_content },
    every line in repeated { not line.kind.is_content }

// `blocks` are those that the lines come from.
pub data Page { lines: List<Line>, blocks: ProofOnly<List<Block>> }

spec fn content(lines: [Line]) -> [Line] { lines.filter(line => line.kind.is_content) }

spec fn is_sound_page(lines: [Line], room: Int) -> Bool {
  0 < lines.size <= room and lines[lines.size - 1].kind is :bottle | :index
}

// A page has every line of its blocks. It only adds the first one's repeated headings, and a blank
// line before each later group.
pub spec fn laid_out(blocks: [Block]) -> [Line] {
  block = blocks.last() else return []
  own = block.headings + block.body
  if blocks.size == 1 { return block.repeated + own }

  above = laid_out(blocks[..blocks.size - 1])
  starts_group = block.headings.size > 0 and block.headings[0].kind is :heading
  if starts_group { above + [Line { kind: :blank, text: "" }] + own } else { above + own }
}

// Fills each page with as many blocks as fit in `room` lines.
pub fn paginate(blocks: [Block], room: Int) -> List<Page> {
  // A taller block would overflow its page. The first line tests for one at run time, even in a
  // test or a build that proves nothing. The second makes each caller prove that there's none,
  // where the first alone would let it risk a panic.
  require every block in blocks { block.height() <= room }
  proved require every block in blocks { block.height() <= room }
  claim every page in result { is_sound_page(page.lines, room) }

  // No bottle is lost, repeated or moved at a page break.
  claim result.flat_map(page => content(page.lines)) == blocks.flat_map(block => block.body)

  // Nor is a heading.
  claim result.flat_map(page => page.blocks) == blocks
  claim every page in result { page.lines == laid_out(page.blocks) }

  // No break puts a bottle under other headings than it would have had.
  claim if repeats_truly(blocks) {
    read_from_top(result.flat_map(page => page.lines)) == read_from_top(unbroken(blocks))
  } by {
    reading.pages_read_unbroken(result)
  }

  var pages = List<Page>(), lines = List<Line>()
  spec var first = 0
  for at, block in blocks {
    invariant lines.is_empty() or is_sound_page(lines, room)
    invariant pages.flat_map(page => content(page.lines)) + content(lines)
      == blocks[..at].flat_map(done => done.body)
    invariant 0 <= first <= at and lines.is_empty() == (first == at)
    invariant pages.flat_map(page => page.blocks) == blocks[..first]
    invariant lines == laid_out(blocks[first..at])

    further_down = block.further_down()
    if lines.is_empty() {
      lines = block.at_top()
    } else if lines.size + further_down.size <= room {
      lines.append(further_down)
    } else {
      pages.push(Page { lines, blocks: proof_only(blocks[first..at]) })
      spec first = at
      lines = block.at_top()
    }
  }

  if not lines.is_empty() {
    pages.push(Page { lines, blocks: proof_only(blocks[first..]) })
  }

  pages
}

pub spec fn Block.lines(self) -> [Line] { @repeated + @headings + @body }

// The room that the block needs at the top of a page.
pub fn Block.height(self) -> Int { @repeated.size + @headings.size + @body.size }

fn Block.at_top(self) -> List<Line> {
  claim is_sound_page(result, @height())
  claim content(result) == @body

  @repeated + @headings + @body
}

// A blank line sets a new group apart from what's above it.
fn Block.further_down(self) -> List<Line> {
  claim is_sound_page(result, result.size)
  claim content(result) == @body

  var gap = List<Line>()
  if @headings.first()?.kind is some(:heading) { gap.push(Line { kind: :blank, text: "" }) }
  gap + @headings + @body
}

// Holds sheets that leave out some of the `wine.` columns against a plain model of which rows are
// ambiguous.
import /src/field { Field }
import /src/state { State }
import ./sending { ids_and_stamps, send }

// The cellar's fields, in alphabetical order.
type Topic = grape | producer | region

// A choice of those fields.
data Topics { grape: Bool, producer: Bool, region: Bool }

const all_topics = Topics { grape: true, producer: true, region: true }
const no_topics = Topics { grape: false, producer: false, region: false }

fn Topics.has(self, topic: Topic) -> Bool {
  match topic {
    :grape => @grape
    :producer => @producer
    :region => @region
  }
}

// There are two names, and each field has one value. So a wine is its name, and the fields in which
// it has that value.
type WineName = anjou | chinon
data Sketch { name: WineName, valued: Topics }

// The wine once it's given the name in `row`, and its values in the columns that are sent.
fn Sketch.overlaid(self, row: Sketch, sent: Topics) -> Sketch {
  valued = Topics {
    grape: if sent.grape { row.valued.grape } else { @valued.grape },
    producer: if sent.producer { row.valued.producer } else { @valued.producer },
    region: if sent.region { row.valued.region } else { @valued.region },
  }

  Sketch { name: row.name, valued }
}

// The wine that a row would make, which has no value in the columns that are left out.
fn new_wine(row: Sketch, sent: Topics) -> Sketch {
  Sketch { ..row, valued: no_topics }.overlaid(row, sent)
}

fn header_of(sent: Topics) -> Text {
  var header = "id;stamp;size;name"
  for topic in Topic.all {
    if sent.has(topic) { header.add(";wine.{topic}") }
  }

  header
}

// A wine's cells under that header, from its name on.
fn cells_of(wine: Sketch, sent: Topics) -> Text {
  var cells = "{wine.name}"
  for topic in Topic.all {
    if sent.has(topic) {
      cells.add(if wine.valued.has(topic) { ";V" } else { ";" })
    }
  }

  cells
}

fn cellar_of(wines: [Sketch]) -> State {
  var state = State {}, sheet = header_of(all_topics)
  for topic in Topic.all { state.fields.put(topic.name, Frozen.of(Field {})) }
  for wine in wines { sheet.add("\n;;Demie;{cells_of(wine, all_topics)}") }
  expect send(edit state, sheet) is :saved(counts) and counts.wines_added == wines.size
  state
}

// The field whose column is needed to tell a row from the cellar's wines, if any is.
fn needed_topic(row: Sketch, wines: [Sketch], sent: Topics) -> Topic? {
  if wines.has(new_wine(row, sent)) { return none }
  alike = wines.filter(wine => cells_of(wine, sent) == cells_of(row, sent))
  Topic.all.first_where(topic => not sent.has(topic) and alike.any(wine => wine.valued.has(topic)))
}

// For a sheet that starts with those additions.
fn expected_problems(added: [Sketch], wines: [Sketch], sent: Topics) -> List<Text> {
  var problems = List<Text>()
  for at, row in added {
    number = at + 2  // The header is row 1.
    if needed_topic(row, wines, sent) is some(topic) {
      problems.push("{number} ambiguous wine.{topic}")
    } else if added[..at].any(other => cells_of(other, sent) == cells_of(row, sent)) {
      problems.push("{number} duplicate")
    }
  }

  problems
}

test "a row is refused just if only columns that are left out tell its new wine from another" (
  entered: [Sketch; 4],
  sent: Topics,
  added: [Sketch; 3],
  edit_of_first: Sketch,
) {
  var wines = List<Sketch>()
  for wine in entered { wines.push_unique(wine) }
  before = cellar_of(wines)
  var state = copy before, sheet = header_of(sent)
  for row in added { sheet.add("\n;;Magnum;{cells_of(row, sent)}") }

  edited = wines[0].overlaid(edit_of_first, sent)
  if not wines.has(edited) {
    sheet.add("\n{ids_and_stamps(state)[0]};Demie;{cells_of(edited, sent)}")
    wines[0] = edited
  }

  outcome = send(edit state, sheet)
  problems = expected_problems(added, wines, sent)
  if problems.is_empty() {
    for row in added { wines.push_unique(new_wine(row, sent)) }
    expect outcome is :saved(_)
    expect state.wines.all().values() == cellar_of(wines).wines.all().values()
  } else {
    expect outcome == :refused(problems)
    expect state.wines.all().values() == before.wines.all().values()
  }
}

// Sends sheets to a plain State, with no server. The round trips and the models do that too.
import /src/cellar { Wine }
import /src/field { Field }
import /src/label { Label }
import ./fetching

pub fn empty_cellar() -> State {
  var state = State {}
  state.fields.put("producer", Frozen.of(Field {}))
  state.fields.put("alcohol", Frozen.of(Field { kind: :number }))
  state
}

// A refusal has its problems in words.
pub type Outcome = saved(Counts) | refused(List<Text>)

pub fn send(edit state: State, sheet: Str) -> Outcome {
  var last_id = 100 + state.wines.size() + state.bottles.size()
  counts = apply(edit state, sheet, () => {
    last_id += 1
    "new{last_id}"
  }) catch bad {
    return :refused(problem.in_words(bad.problems))
  }

  :saved(counts)
}

// Each bottle's first two cells in a fetched sheet, as "id;stamp".
pub fn ids_and_stamps(state: State) -> List<Text> {
  fetching.write(state).lines()[1..].map(line => line.split(';').list()[..2].join(";"))
}

test "two wines that an earlier release left the same are no fault, and the first is joined" {
  var state = empty_cellar()
  expect send(edit state, "name;size\nAnjou;Demie\nBrouilly;Demie") is :saved(_)
  [first, second] = state.wines.all().keys() else panic("two wines were added")
  state.wines.put(second, Wine { name: Label("Anjou"), details: Map() })
  sheet = fetching.write(state) + ";;Anjou;;Magnum;;;;;;;;"
  expect send(edit state, sheet) == :saved(Counts { bottles_added: 1 })

  magnum = state.bottles.all().values().first_where(bottle => bottle.size == Label("Magnum"))
  expect magnum?.wine_id == first
}

test "a refusal has the first 100 rows that clash, whether by their wine or their bottle" {
  var state = empty_cellar()
  expect send(edit state, "name;size;wine.producer\nAnjou;Demie;Huet\nChinon;Demie;") is :saved(_)

  // Each Anjou is ambiguous, and each Chinon is in the cellar already.
  names = List.filled_by(150, at => if at % 10 == 0 { "Chinon" } else { "Anjou" })
  wanted = List.filled_by(100, at => {
    if names[at] == "Chinon" { "{at + 2} duplicate" } else { "{at + 2} ambiguous wine.producer" }
  })

  sheet = "name;size\n" + names.map(name => "{name};Demie\n").join("")
  expect send(edit state, sheet) == :refused(wanted)
}

test "spellings that look the same are one label" {
  expect Label("  Co\u{302}tes   du Rho\u{302}ne ") == Label("Côtes du Rhône")
  expect Label(each("75\u{a0}cl", "75\u{202f}cl")) == Label("75 cl")
}

test "a label can't be blank, or disturb the page" {
  text = each(
    "",
    " ",
    "\u{a0}",
    "\u{200b}",
    "a\nb",
    "a\tb",
    "a\u{c}b",
    "a\u{85}b",
    "a\u{2028}b",
    "a\u{202e}b",
  )
  expect Label.read(text) is none
}

test "a label has at most 200 bytes" {
  expect Label.read("é".repeat(100)) is not none
  expect Label.read("é".repeat(100) + "e") is none
}

const names: List<Text> = ["Côte d'Or", "Pouilly-Fuissé", "L'Étoile", "75 cl"]

// The ways in which keyboards and documents write a character.
fn ways_to_write(c: Char) -> List<Text> {
  match c {
    '\'' => ["'", "\u{2018}", "\u{2019}", "\u{2bc}"]
    '-' => ["-", "\u{2010}", "\u{2011}"]
    ' ' => [" ", "  ", "\u{a0}", "\u{202f}"]
    else => ["{c}", unicode.nfd("{c}")]
  }
}

// Nothing, a soft hyphen, a zero-width space, two joiners, a variation selector and a byte-order
// mark.
const unseen: List<Text> = [
  "",
  "\u{ad}",
  "\u{200b}",
  "\u{200d}",
  "\u{2060}",
  "\u{fe0f}",
  "\u{feff}",
]

test "however a name is written, it's the same label" (choices: [(u8, u8); 14]) {
  for name in names {
    var written = ""
    for at, c in name.char_list() {
      (way, extra) = choices[at]
      ways = ways_to_write(c)
      for part in ways[Int(way) % ways.size].chars {
        written += "{unseen[Int(extra) % unseen.size]}{part}"
      }
    }

    expect Label(written).words == name
  }
}

test "no character that's only there for layout makes another label" {
  for code in 0..0x11_0000 {
    c = Char.of(u32(code)) else continue
    if unicode.category(c) is not :format { continue }
    if Label.read("{c}Val {c} de Loi{c}re{c}") is some(read) { expect read.words == "Val de Loire" }
  }
}

test "names that a reader can tell apart stay apart" {
  spellings = [
    "Côte d'Or", "Cote d'Or", "côte d'Or", "Côte-d'Or", "Côte d Or", "Côte dOr", "Côted'Or",
  ]
  expect spellings.all(spelling => Label(spelling).words == spelling)
}

test "a label is the same when it's sent back, or saved and read" (text: Text) {
  if Label.read(text) is some(read) {
    expect Label.read(read.words) == read and Label.read_saved(read.words) == read
  }
}

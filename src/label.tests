test "spellings that look the same are one label" {
  expect Label("  Co\u{302}tes   du Rho\u{302}ne ") == Label("Côtes du Rhône")
  expect Label(each("75\u{a0}cl", "75\u{202f}cl")) == Label("75 cl")
}

test "a label can't be blank, or disturb the page" {
  text = each(
    "",
    " ",
    "\u{a0}",
    "\u{200b}",
    "a\nb",
    "a\tb",
    "a\u{c}b",
    "a\u{85}b",
    "a\u{2028}b",
    "a\u{202e}b",
  )
  expect Label.read(text) is none
}

test "a label has at most 200 bytes" {
  expect Label.read("é".repeat(100)) is not none
  expect Label.read("é".repeat(100) + "e") is none
}

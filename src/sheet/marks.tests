test "text that a spreadsheet would run or alter is marked" {
  text = each(
    "=Brut",
    "+ de vin",
    "-5",
    "@home",
    "＝A1",
    "'t Hoogh",
    "'=Brut",
    "'",
    "VRAI",
    "true",
    "007",
    "1,5",
    "1.5",
    "1E5",
    "3-4",
    "1/2",
    "12:30",
    "5 %",
    "5 €",
    "(5)",
    "1 000",
    "123456789012",
    "2020-01-02",
    "1 mai",
    "Août 2020",
    "déc. 21",
    "MAR12",
    "3 PM",
    "019304050607080901930405060708e9",
  )
  expect marked(text) == "'{text}" and unmarked("'{text}") == text
}

test "other text is written as it is" {
  text = each(
    "",
    "Vouvray",
    "75 cl",
    "1,5 L",
    "1855",
    "1er Cru",
    "Mars",
    "Clos d'Or",
    "Roy, père et fils",
    "Hoogh, 't Zand",
    `"A" - B`,
    "0193040506070e0901930405060708e9",
  )
  expect marked(text) == text and unmarked(text) == text
}

test "any text reads back as it was" (text: Text, start: Int) {
  starts: List<Text> = ["", "'", "''", "=", "'=", "1", "'1"]
  whole = starts[start.floor_mod(starts.size)] + text
  expect unmarked(marked(whole)) == whole
}

test "every short text reads back as it was, and is only marked inside if it has a sign" {
  var texts: List<Text> = [""]
  for _ in 0..5 {
    texts = texts.flat_map(text => `,; "'=a1`.char_list().map(c => "{text}{c}"))
    for text in texts {
      expect unmarked(marked(text)) == text
      expect text.contains("=") or marked(text) == text or marked(text) == "'{text}"
    }
  }
}

test marked {
  "Brut, +5" => "Brut,' +5"
  "a;=b"     => "a;'=b"
  `" =1,'-2` => `'" =1,''-2`
}

test unmarked {
  "'t Hoogh" => "'t Hoogh"
  "'1855"    => "1855"
  "'75 cl"   => "75 cl"
}

test marked_number {
  "-1,5"         => "-1,5"
  "1000000,00"   => "1000000,00"
  "123456789,12" => "'123456789,12"
}

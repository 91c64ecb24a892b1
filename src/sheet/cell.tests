test "text that a spreadsheet would run or alter is marked" {
  text = each(
    "=Brut",
    "+ de vin",
    "-5",
    "@home",
    "＝A1",
    "'t Hoogh",
    "'=Brut",
    "'",
    "VRAI",
    "true",
    "007",
    "1,5",
    "1.5",
    "1E5",
    "3-4",
    "1/2",
    "12:30",
    "5 %",
    "5 €",
    "(5)",
    "1 000",
    "123456789012",
    "2020-01-02",
    "1 mai",
    "Août 2020",
    "déc. 21",
    "MAR12",
    "3 PM",
    "019304050607080901930405060708e9",
  )
  expect marked(text) == "'{text}" and unmarked("'{text}") == text
}

test "other text is written as it is" {
  text = each(
    "",
    "Vouvray",
    "75 cl",
    "1,5 L",
    "1855",
    "1er Cru",
    "Mars",
    "Clos d'Or",
    "Roy, père et fils",
    "Hoogh, 't Zand",
    `"A" - B`,
    "0193040506070e0901930405060708e9",
  )
  expect marked(text) == text and unmarked(text) == text
}

test "any text reads back as it was" (text: Text, start: Int) {
  starts: List<Text> = ["", "'", "''", "=", "'=", "1", "'1"]
  whole = starts[start.floor_mod(starts.size)] + text
  expect unmarked(marked(whole)) == whole
}

test "every short text reads back as it was, and is only marked inside if it has a sign" {
  var texts: List<Text> = [""]
  for _ in 0..5 {
    texts = texts.flat_map(text => `,; "'=a1`.char_list().map(c => "{text}{c}"))
    for text in texts {
      expect unmarked(marked(text)) == text
      expect text.contains("=") or marked(text) == text or marked(text) == "'{text}"
    }
  }
}

test marked {
  "Brut, +5" => "Brut,' +5"
  "a;=b"     => "a;'=b"
  `" =1,'-2` => `'" =1,''-2`
}

test unmarked {
  "'t Hoogh" => "'t Hoogh"
  "'1855"    => "1855"
  "'75 cl"   => "75 cl"
}

test marked_number {
  "-1,5"         => "-1,5"
  "1000000,00"   => "1000000,00"
  "123456789,12" => "'123456789,12"
}

expect price_text(1250) == "1250,00" and price_text(26.5) == "26,50"
expect number_text(12.5) == "12,5" and number_text(100) == "100" and number_text(0) == "0"

test "any price or number reads back as it was" (price: Price, number: Number) {
  expect read_price(unmarked(marked_number(price_text(price)))) == price
  expect read_number(unmarked(marked_number(number_text(number)))) == number
}

expect read_price("18.5") == 18.5 and read_price(" 9,90\u{a0}") == 9.9 and read_price("28") == 28
expect read_number("12.125") == 12.125 and read_number("12,1255") is none
expect read_integer(" 24 ") == 24 and read_integer("2,5") is none

test "a price that's out of range, or could be misread, is refused" {
  text =
    each("1.250", "1,250", "1 250", "1.250,00", "2e5", "19 €", "0", "-1", "1000000,01", " ", ",")
  expect read_price(text) is none
}

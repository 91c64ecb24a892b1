import ./marks { marked_number, unmarked }

expect price_text(1250) == "1250,00" and price_text(26.5) == "26,50"
expect number_text(12.5) == "12,5" and number_text(100) == "100" and number_text(0) == "0"

test "any price or number reads back as it was" (price: Price, number: Number) {
  expect read_price(unmarked(marked_number(price_text(price)))) == price
  expect read_number(unmarked(marked_number(number_text(number)))) == number
}

expect read_price("18.5") == 18.5 and read_price(" 9,90\u{a0}") == 9.9 and read_price("28") == 28
expect read_number("12.125") == 12.125 and read_number("12,1255") is none
expect read_integer(" 24 ") == 24 and read_integer("2,5") is none

test "a price that's out of range, or could be misread, is refused" {
  text =
    each("1.250", "1,250", "1 250", "1.250,00", "2e5", "19 €", "0", "-1", "1000000,01", " ", ",")
  expect read_price(text) is none
}

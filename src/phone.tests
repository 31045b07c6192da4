test "a North American number has one spelling" {
  cell = each(
    "4155550100",
    "(415) 555-0100",
    "415.555.0100",
    "1-415-555-0100",
    "+1 415 555 0100",
    "(+1) 415\u{2011}555\u{2013}0100",
    "tel:+1-415-555-0100",
    "\u{202a}+1 415\u{a0}555 0100\u{202c}",
    "＋１ ４１５ ５５５ ０１００",
  )
  expect international(cell, 1) == "+14155550100"
}

test "a British number has one spelling" {
  cell = each(
    "020 7946 0000",
    "(0)20 7946 0000",
    "2079460000",
    "+44 20 7946 0000",
    "+44 (0)20 7946 0000",
    "+44 020 7946 0000",
    "0044 (0)20 7946 0000",
  )
  expect international(cell, 44) == "+442079460000"
}

expect international("011 44 20 7946 0000", 1) == "+442079460000"
expect international("+1 415 555 0100", 44) == "+14155550100"
expect international("06 6988 4857", 39) == "+390669884857"
expect international("06 1 234 5678", 36) == "+3612345678"
expect international("8 495 123-45-67", 7) == "+74951234567"
expect international("812 123-45-67", 7) is none
expect international("+353 01 234 5678", 1) == "+35312345678"
expect international("+39 (0)6 6988 4857", 1) == "+390669884857"
expect international("612 34 56 78", 34) == "+34612345678"

test "an extension is part of the number" {
  extension = each("x12", " X 12", " ext. 12", ", Ext 12", " extension 12", " #12")
  expect international("415 555 0100{extension}", 1) == "+14155550100 x12"
}

test "anything but one number is refused" {
  cell = each(
    "",
    "n/a",
    "555-0100",
    "4.15556E+09",
    "415 555 0100 x",
    "415 555 0100 (home)",
    "415 555 0100 / 415 555 0101",
    "000-000-0000",
    "+1 415 555 010",
    "+0 415 555 0100",
    "+44 20",
    "+44 20 7946 0000 1234",
  )
  expect international(cell, 1) is none
}

test "a number that may have lost its + isn't given a second country code" {
  expect international("442079460000", each(1, 44, 49)) is none
  expect international("14155550100", 44) is none
  expect international("3225551234", 32) is none
}

test "a tidy number means the same in every country" (
  digits: u32,
  home: CountryCode,
  other: CountryCode,
) {
  cell = each("{digits}", "0{digits}", "+{digits}", "00{digits} x7")
  if international(cell, home) is some(once) { expect international(once, other) == once }
}

test "no cell makes it panic" (cell: Text, home: CountryCode) { _ = international(cell, home) }

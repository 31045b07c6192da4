test "a cell that looks empty is blank" {
  cell = each("", " ", "\t\r\n", "\u{a0}", "\u{3000}", "\u{200b}", " \u{feff} ", "\u{0}")
  expect is_blank(cell)
  expect words(cell) is none
}

expect words("  Ann \u{a0} Lee\n") == "Ann Lee"
expect words("Rene\u{301}e") == "Ren\u{e9}e"
expect words("0") == "0"

test "one address has one spelling" {
  cell = each(
    "ann@example.com",
    " Ann@Example.COM\u{a0}",
    "MAILTO:ann@example.com",
    "Lee, Ann <ann@example.com>",
    "<mailto:ann@example.com>",
    "\u{200b}ann@example.com",
  )
  expect email(cell) == "ann@example.com"
}

test "dots and tags are kept, since they may be another person's mailbox" {
  cell = each("a.nn@gmail.com", "ann+show@example.com", "o'neil@example.ie", "zoë@bücher.de")
  expect email(cell) == cell
}

test "anything but one address is refused" {
  cell = each(
    "",
    "ann",
    "ann@",
    "@example.com",
    "ann@example",
    "ann@example,com",
    "ann@example..com",
    "ann@example.com.",
    "ann lee@example.com",
    "ann@@example.com",
    "ann@example.com; bob@example.com",
    "bob@example.com, Ann <ann@example.com>",
    "Ann <ann@example.com>, Bob <bob@example.com>",
  )
  expect email(cell) is none
}

test "tidying twice changes nothing more" (before: Text, after: Text) {
  if words(before) is some(once) { expect words(once) == once }
  if email("{before}a@{after}b.com") is some(once) { expect email(once) == once }
}

const refused = Outcome.rejected(:refused("no"))

test "rejected rows keep their cells and their separator, and gain a number and a reason" {
  source = sheet.read("Email;Booth\nann@x.com;A\n\n Bob@X ;B\ncy@x.com\ncy@x.com;C;extra\n")
  outcomes: List<Outcome> = [
    :created,
    :rejected(:not_sent(:flawed(:bad_email))),
    :rejected(:fails_alone(400)),
    :rejected(:first_row_rejected(2)),
  ]
  expect csv.rows(file(source, outcomes), ';') == [
    ["import_row", "import_error", "Email", "Booth"],
    ["4", "the email isn't one valid address", " Bob@X ", "B"],
    ["5", "the server refused it without saying why (status 400)", "cy@x.com"],
    ["6", "combined with row 5, which was rejected", "cy@x.com", "C", "extra"],
  ]
}

test "a spreadsheet won't run a cell, or take a phone for a number" {
  source = sheet.read("phone,company\n02079460000,=1+1\n")
  expect csv.rows(file(source, [refused]), ',')[1][2..] == ["'02079460000", "'=1+1"]
}

test "an apostrophe that's part of a name is left alone" {
  expect sheet.read("email,last name\na@x.com,'t Hooft").rows[0].cells[1] == "'t Hooft"
}

test "the file reads back as the rows that were rejected" (rows: List<List<Text>>) {
  separator: csv.Separator = each(',', ';', '\t')
  var writer = csv.Writer.for_programs(separator)
  writer.write_row(["email", "phone", "company"])
  for row in rows { writer.write_row(row) }
  source = sheet.read(writer.take_text())

  again = sheet.read(file(source, List.filled(source.rows.size, refused)))
  expect again.headings == source.headings
  expect again.rows.map(row => row.cells) == source.rows.map(row => row.cells)
}

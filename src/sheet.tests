fn first_details(text: Str) -> Details {
  sheet = read(text)
  sheet.details(sheet.rows[0], 1)
}

test "columns are found by name, in any order and spelling" {
  text = "\u{feff}E-Mail,Surname,Booth, First Name ,TITLE,Phone number,company\r\n"
    + "Ann@X.com, Lee ,12,Ann,CEO,(415) 555-0100,\"Acme, Inc.\"\r\n"
  expect read(text).unused_headings() == ["Booth"]
  expect first_details(text) == Details {
    first_name: "Ann",
    last_name: "Lee",
    email: "ann@x.com",
    phone: "+14155550100",
    company: "Acme, Inc.",
    job_title: "CEO",
  }
}

test "commas, semicolons and tabs all separate cells" {
  separator = each(",", ";", "\t")
  expect first_details("email{separator}company\nann@x.com{separator}Acme\n").company == "Acme"
}

expect read("email;phone;company\n;,\n,\n,a").separator == ';'
expect read("email\na@x.com; b@x.com").separator == ','

test "rows are numbered as in a spreadsheet, and empty ones are skipped" {
  sheet = read("email,company\na@x.com,\"two\nlines\"\n\n , \nb@x.com,\n")
  expect sheet.rows.map(row => row.number) == [2, 5]
}

test "a blank or missing cell has no value" {
  row = each("ann@x.com", "ann@x.com,,", "ann@x.com, ,\u{a0}", "ann@x.com,,,,")
  expect first_details("email,phone,company\n{row}") == Details { email: "ann@x.com" }
}

expect first_details("email,first name\nr@x.com,Robert \"Bob\"").first_name == "Robert \"Bob\""

expect first_details("email,phone\nann@x,4155550100") fails Flaw.bad_email
expect first_details("email,phone\nann@x.com,555") fails Flaw.bad_phone
expect first_details("email,phone,company\n,,Acme") fails Flaw.no_key
expect first_details("email,company\nann@x.com,Acme, Inc.") fails Flaw.extra_cells
expect first_details("email,company,\nann@x.com,Acme, Inc.") fails Flaw.extra_cells

expect read("") fails Unusable.no_key_column
expect read("ann@x.com,Ann\n") fails Unusable.no_key_column
expect read("Email,E-mail address\n") fails Unusable.repeated_column(:email)
expect read("email,company\na@x.com,\"Acme\nb@x.com,Bolt\n") fails csv.ParseError { line: 2, .. }

test "no text makes it panic" (text: Text) {
  sheet = read("email,phone\n{text}") catch _ { return }
  for row in sheet.rows {
    _ = sheet.details(row, 1) catch _ { continue }
  }
}

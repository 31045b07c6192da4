const saved = Details { first_name: "Ann", email: "ann@x.com", company: "Acme" }

test "a blank leaves the value under it" {
  expect saved.overlaid_with(Details { company: "Bolt", job_title: "CEO" })
    == Details { first_name: "Ann", email: "ann@x.com", company: "Bolt", job_title: "CEO" }
}

test "the changes have neither the blanks nor what's saved already" {
  changes = Details { email: "ann@x.com", job_title: "CEO" }.changes_to(saved)
  expect json.encode(changes) == `{"job_title":"CEO"}`
  expect Details { email: "ann@x.com" }.changes_to(saved).is_empty()
}

test "each field is sent under its own name" {
  field = each(Field.all)
  details = Details.from_each(other => if other == field { Value.of("x") } else { none })
  expect json.encode(details) == "\{\"{field.name}\":\"x\"\}"
}

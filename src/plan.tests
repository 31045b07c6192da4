const ann = Contact {
  id: "1",
  details: Details {
    first_name: "Ann",
    email: "ann@x.com",
    phone: "+14155550101",
    company: "Acme",
  },
}

const bob = Contact { id: "2", details: Details { first_name: "Bob", phone: "+14155550102" } }

fn steps_for(rows: [Str]) -> List<Step> {
  var directory = Directory.new()
  for contact in [ann, bob] { directory.add(contact) }
  steps(sheet.read("email,phone,first name,company\n{rows.join("\n")}").readings(1), directory)
}

test "a row is new, an update, unchanged or flawed" {
  expect steps_for(["cy@x.com,,Cy,", "ANN@x.com,,,Bolt", ",415 555 0102,Bob,", "dee@x,,,"]) == [
    :send(:create(Details { email: "cy@x.com", first_name: "Cy" })),
    :send(:update("1", Details { company: "Bolt" })),
    :leave,
    :reject(:flawed(:bad_email)),
  ]
}

test "repeated rows are combined, and the last cell that isn't blank wins" {
  expect steps_for(["cy@x.com,,Cy,Acme", "CY@x.com,,,Bolt", "cy@x.com,,,"]) == [
    :send(:create(Details { email: "cy@x.com", first_name: "Cy", company: "Bolt" })),
    :combine(0),
    :combine(0),
  ]
}

test "two ways of naming a contact make one update" {
  expect steps_for(["ann@x.com,,,Bolt", ",4155550101,,Core"])
    == [:send(:update("1", Details { company: "Core" })), :combine(0)]
}

test "a contact that's found by phone gains an email" {
  expect steps_for(["bob@x.com,4155550102,,"])
    == [:send(:update("2", Details { email: "bob@x.com" }))]
}

test "a row that matches two contacts isn't applied through a repeat either" {
  expect steps_for(["ann@x.com,4155550102,,Bolt", "ann@x.com,4155550101,,"])
    == [:reject(:several_contacts("1", "2")), :leave]
}

test "rows that match two contacts between them are all rejected" {
  var directory = Directory.new()
  directory.add(Contact { id: "1", details: Details { phone: "+14155550101" } })
  directory.add(bob)
  rows = sheet.read("email,phone\nb@x.com,4155550101\nb@x.com,4155550102").readings(1)
  expect steps(rows, directory) == List.filled(2, Step.reject(:several_contacts("1", "2")))
}

test "a colleague on a contact's phone is rejected, and the contact's own row isn't" {
  colleague = each("cy@x.com,4155550101,,", ",4155550101,Cy,")
  expect steps_for([colleague, "ann@x.com,4155550101,,"])
    == [:reject(:maybe_colleague("1")), :leave]
}

test "a colleague's name can't reach a contact by way of another row" {
  expect steps_for(["cy@x.com,4155550102,,", "cy@x.com,,Cy,"])
    == List.filled(2, Step.reject(:maybe_colleague("2")))
}

test "new colleagues on one phone aren't combined" {
  expect steps_for(["cy@x.com,4155550109,,", "dee@x.com,4155550109,,"])
    == List.filled(2, Step.reject(:maybe_different_people(0)))
}

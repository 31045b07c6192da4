import ./directory { Contact }

fn grouped_positions(rows: [(Details, Match)]) -> List<List<Size>> {
  candidates = List.filled_by(rows.size, position => {
    Candidate { position, details: rows[position].0, found: rows[position].1 }
  })

  linked_groups(candidates).map(group => group.map(candidate => candidate.position))
}

test "a later row can link two earlier ones" {
  expect grouped_positions([
    (Details { email: "ann@x.com" }, :nobody),
    (Details { email: "bob@x.com" }, :nobody),
    (Details { phone: "+1" }, :nobody),
    (Details { email: "ann@x.com", phone: "+1" }, :nobody),
  ]) == [[0, 2, 3], [1]]
}

test "rows with nothing in common are linked by the contact that they match" {
  ann = Contact { id: "1", details: Details { email: "ann@x.com", phone: "+1" } }
  expect grouped_positions([
    (Details { email: "ann@x.com" }, :one(ann)),
    (Details { phone: "+1" }, :one(ann)),
  ]) == [[0, 1]]
}

expect grouped_positions([]) == []

test "one email makes one person, whatever else differs" {
  expect are_one_person([
    Details { email: "ann@x.com", first_name: "Ann", phone: "+1" },
    Details { email: "ann@x.com", first_name: "Annie", phone: "+2" },
  ])
}

test "a phone makes one person if nothing says otherwise" {
  expect are_one_person([
    Details { email: "ann@x.com", first_name: "Ann", phone: "+1", company: "Acme" },
    Details { first_name: "ANN", last_name: "Lee", phone: "+1", company: "Acme Inc" },
  ])
}

test "colleagues on one switchboard aren't one person" {
  ann = Details { email: "ann@x.com", first_name: "Ann", last_name: "Lee", phone: "+1" }
  colleague = each(
    Details { email: "bob@x.com", phone: "+1" },
    Details { first_name: "Bob", phone: "+1" },
    Details { last_name: "Ray", phone: "+1" },
  )
  expect not are_one_person([ann, colleague])
}

// Otherwise the next import would find nobody with the first phone, and create the person again.
test "a row's only key isn't replaced by another row" {
  expect not are_one_person([Details { phone: "+1" }, Details { email: "ann@x.com", phone: "+2" }])
}

const ann = Contact { id: "1", details: Details { email: "ann@x.com", phone: "+1" } }
const bob = Contact { id: "2", details: Details { email: "bob@x.com", phone: "+2" } }
const cy = Contact { id: "3", details: Details { phone: "+2" } }

pub fn directory_of(contacts: [Contact]) -> Directory {
  var directory = Directory.new()
  for contact in contacts { directory.add(contact) }
  directory
}

test "a row matches by its email, its phone or both" {
  row = each(Details { email: "ann@x.com" }, Details { phone: "+1" }, ann.details)
  expect directory_of([ann, bob, cy]).find(row) == :one(ann)
}

test "a blank doesn't match a blank" {
  expect directory_of([cy]).find(Details { phone: "+9" }) == :nobody
}

test "an email and a phone may lead to different contacts" {
  row = Details { email: "ann@x.com", phone: "+2" }
  expect directory_of([ann, bob]).find(row) == :several("1", "2")
}

test "an email doesn't settle a phone that two contacts have" {
  expect directory_of([bob, cy]).find(bob.details) == :several("2", "3")
}

test "a contact that's listed twice is one contact" {
  expect directory_of([ann, ann]).find(ann.details) == :one(ann)
}

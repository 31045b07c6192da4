// Finds the contacts on the server that have a row's email or phone.
import ./details { Details }
import ./tidy { Value }

pub data Contact { id: Text, details: Details }

// `several` has the ids of two of them.
pub type Match = nobody | one(Contact) | several(Text, Text)

pub spec fn is_match(row: Details, contact: Contact) -> Bool {
  (row.email is not none and row.email == contact.details.email)
    or (row.phone is not none and row.phone == contact.details.phone)
}

// Whether `found` tells the truth about which of the contacts match the row.
pub spec fn is_right(found: Match, row: Details, contacts: [Contact]) -> Bool {
  match found {
    :nobody => every contact in contacts { not is_match(row, contact) }
    :one(only) => contacts.has(only) and is_match(row, only) and every contact in contacts {
      if is_match(row, contact) { contact.id == only.id }
    }
    :several(first, second) => first != second
      and (any contact in contacts { contact.id == first and is_match(row, contact) })
      and (any contact in contacts { contact.id == second and is_match(row, contact) })
  }
}

// Contacts are told apart by id, since one may be listed twice if pages shift as they're read.
pub fn Match.union(self, other: Match) -> Match {
  match (self, other) {
    (:several(_, _), _) | (_, :nobody) => self
    (:one(first), :one(second)) if first.id != second.id => :several(first.id, second.id)
    (:one(_), :one(_)) => self
    (:nobody, _) | (_, :several(_, _)) => other
  }
}

pub type Directory {
  pub readonly contacts: List<Contact> = [],
  by_email: Map<Value, Match> = Map(),
  by_phone: Map<Value, Match> = Map(),
}
  claim every email: Value {
    is_right(look_up(@by_email, email), Details { email }, @contacts)
  }
  claim every phone: Value {
    is_right(look_up(@by_phone, phone), Details { phone }, @contacts)
  }

pub fn Directory.new() -> Directory { Directory {} }

pub fn Directory.add(edit self, take contact: Contact) {
  claim @contacts == old @contacts + [contact]

  enter(edit @by_email, contact.details.email, contact)
  enter(edit @by_phone, contact.details.phone, contact)
  @contacts.push(contact)
}

pub fn Directory.find(self, row: Details) -> Match {
  claim is_right(result, row, @contacts)

  look_up(@by_email, row.email).union(look_up(@by_phone, row.phone))
}

fn enter(edit index: Map<Value, Match>, key: Value?, contact: Contact) {
  if key is some(value) { index[value] = look_up(index, value).union(:one(contact)) }
}

fn look_up(index: Map<Value, Match>, key: Value?) -> Match {
  index.get(key else return :nobody) else :nobody
}

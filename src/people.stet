// Works out which rows are about the same person.
import graph
import unicode
import ./details { Details }
import ./directory { Match }
import ./tidy { Value }

// A row that may be applied. Its position counts the sheet's rows from 0.
pub data Candidate { position: Size, details: Details, found: Match }

type Link = email(Value) | phone(Value) | contact(Text)

// Groups the rows that share an email, a phone or a contact, directly or through other rows. Each
// group is in the order of the sheet.
pub fn linked_groups(candidates: [Candidate]) -> List<List<Candidate>> {
  claim every group in result {
    group.size > 0 and every member in group { candidates.has(member) }
  }

  var sets = graph.UnionFind.new(), first_with = Map<Link, Size>()
  for candidate in candidates {
    for link in links(candidate) {
      _ = sets.union(first_with.get_or_insert(link, candidate.position), candidate.position)
    }
  }

  labels = sets.labels((candidates.map(candidate => candidate.position).max() else 0) + 1)
  candidates.group_by(candidate => labels[candidate.position]).values()
}

fn links(candidate: Candidate) -> List<Link> {
  var links = List<Link>()
  if candidate.details.email is some(email) { links.push(:email(email)) }
  if candidate.details.phone is some(phone) { links.push(:phone(phone)) }
  if candidate.found is :one(contact) { links.push(:contact(contact.id)) }
  links
}

// Whether linked records can be taken for one person. An email that they all have settles it.
// A phone may be a switchboard, so without that email their names and phones have to agree too.
pub fn are_one_person(records: [Details]) -> Bool {
  claim if result {
    every a in records {
      every b in records { a.email is none or b.email is none or a.email == b.email }
    }
  }

  if not agree(records.filter_map(record => record.email)) { return false }
  if records.all(record => record.email is not none) { return true }

  agree(records.filter_map(record => record.phone))
    and agree(records.filter_map(record => name_key(record.first_name)))
    and agree(records.filter_map(record => name_key(record.last_name)))
}

fn agree<T: Equal>(values: [T]) -> Bool { values.all(value => value == values[0]) }

fn name_key(name: Value?) -> Text? { unicode.name_key(try name) }

// Decides what to do with each row, before anything is sent.
import ./details { Details, Field }
import ./directory { Contact, Directory, Match, is_match, is_right }
import ./people { Candidate }
import ./sheet { Flaw, Reading }

// A person's first row has the step for all of their rows, and the others point to its position.
pub type Step = send(Write) | leave | combine(first: Size) | reject(Problem)

pub type Write = create(Details) | update(id: Text, changes: Details)

// Returns the id of the contact that's updated, or none for a new one.
pub fn Write.target(self) -> Text? {
  match self {
    :create(_) => none
    :update(id, _) => id
  }
}

pub fn Write.values(self) -> Details {
  match self {
    :create(values) | :update(_, values) => values
  }
}

pub type Problem =
  | flawed(Flaw)
  | several_contacts(Text, Text)
  | maybe_colleague(id: Text)
  | maybe_different_people(first: Size)

// Returns a step for each row.
pub fn steps(rows: [Reading], directory: Directory) -> List<Step> {
  claim result.size == rows.size

  // A row that matches two different contacts is rejected.
  claim every position, row in rows {
    if matches_two(row, directory.contacts) { result[position] is :reject(_) }
  }

  // No value reaches one contact, or a new one, from a row that matches another.
  claim every step in result { is_from_own_rows(step, rows, directory.contacts) }

  var decided = Map<Size, Step>(), candidates = List<Candidate>()
  for position, row in rows {
    invariant every candidate in candidates { is_screened(candidate, rows, directory.contacts) }
    invariant every _, step in decided { step is :reject(_) }

    candidate = screen(position, row, directory) catch problem {
      decided[position] = :reject(problem)
      continue
    }

    candidates.push(candidate)
  }

  for group in people.linked_groups(candidates) {
    invariant every position, step in decided { is_safe(step, position, rows, directory.contacts) }

    step = decide(group)
    prove is_from_own_rows(step, rows, directory.contacts)
    first = group[0].position
    decided[first] = step
    for repeat in group[1..] {
      decided[repeat.position] = if step is :reject(_) { step } else { :combine(first) }
    }
  }

  List.filled_by(rows.size, position => {
    decided.get(position) else panic("every candidate is in a group")
  })
}

// Each row is judged alone first, so that a doubtful one can't be combined into a good one, or
// hold it back.
fn screen(position: Size, row: Reading, directory: Directory) -> Candidate fails Problem {
  claim if succeeds {
    result.position == position
      and row == :sound(result.details)
      and is_right(result.found, result.details, directory.contacts)
      and result.found is not :several(_, _)
  }

  details = match row {
    :sound(sound) => sound
    :flawed(flaw) => fail Problem.flawed(flaw)
  }

  found = directory.find(details)
  _ = same_person(details, found)
  Candidate { position, details, found }
}

// Decides for one person's rows. Where they differ, the last cell that isn't blank wins.
fn decide(group: [Candidate]) -> Step {
  require group.size > 0
  claim if result is :send(write) {
    every member in group { is_only(write.target(), member.found) } and every field: Field {
      write.values().get(field) is none
        or any member in group { member.details.get(field) == write.values().get(field) }
    }
  }

  if not people.are_one_person(group.map(member => member.details)) {
    return :reject(:maybe_different_people(group[0].position))
  }

  var combined = Details {}, found = Match.nobody
  for at, member in group {
    invariant found is :several(_, _) or every earlier in group[..at] {
      is_only(if found is :one(contact) { contact.id } else { none }, earlier.found)
    }

    combined = combined.overlaid_with(member.details)
    found = found.union(member.found)
  }

  existing = same_person(combined, found) catch problem { return :reject(problem) }
  contact = existing else return :send(:create(combined))
  changes = combined.changes_to(contact.details)
  if changes.is_empty() { :leave } else { :send(:update(contact.id, changes)) }
}

// Returns the contact that the details are about, or none if they're someone new's.
fn same_person(details: Details, found: Match) -> Contact? fails Problem {
  match found {
    :nobody => none
    :one(contact) if people.are_one_person([contact.details, details]) => contact
    :one(contact) => fail Problem.maybe_colleague(contact.id)
    :several(first, second) => fail Problem.several_contacts(first, second)
  }
}

// ## Terms for the claims

spec fn matches_two(row: Reading, contacts: [Contact]) -> Bool {
  row is :sound(details) and any a in contacts {
    any b in contacts {
      a.id != b.id and is_match(details, a) and is_match(details, b)
    }
  }
}

// Whether each value that the step sends is in the same column of a row that matches no contact
// but the one that it's sent to.
spec fn is_from_own_rows(step: Step, rows: [Reading], contacts: [Contact]) -> Bool {
  :send(write) = step else return true
  every field: Field {
    write.values().get(field) is none or any row in rows {
      row is :sound(details)
        and details.get(field) == write.values().get(field)
        and every contact in contacts {
          if is_match(details, contact) { write.target() == contact.id }
        }
    }
  }
}

spec fn is_safe(step: Step, position: Size, rows: [Reading], contacts: [Contact]) -> Bool {
  step is :reject(_)
    or (position < rows.size
      and not matches_two(rows[position], contacts)
      and is_from_own_rows(step, rows, contacts))
}

spec fn is_screened(candidate: Candidate, rows: [Reading], contacts: [Contact]) -> Bool {
  candidate.position < rows.size
    and rows[candidate.position] == :sound(candidate.details)
    and is_right(candidate.found, candidate.details, contacts)
    and candidate.found is not :several(_, _)
}

// Whether nobody was found but `target`.
spec fn is_only(target: Text?, found: Match) -> Bool {
  found is :nobody or (found is :one(contact) and target == contact.id)
}

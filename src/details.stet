// What's known about a person, whether it comes from a row or from the server.
import json { Json }
import ./tidy { Value }

pub type Field = first_name | last_name | email | phone | company | job_title

// A blank is none, and JSON leaves a none out. So there's no way to ask the server for a blank.
pub data Details {
  first_name: Value? = none,
  last_name: Value? = none,
  email: Value? = none,
  phone: Value? = none,
  company: Value? = none,
  job_title: Value? = none,
}

pub Details is Json

pub fn Details.get(self, field: Field) -> Value? {
  match field {
    :first_name => @first_name
    :last_name => @last_name
    :email => @email
    :phone => @phone
    :company => @company
    :job_title => @job_title
  }
}

pub fn Details.from_each<E>(value_of: fn(Field) -> Value? fails E) -> Details {
  Details {
    first_name: value_of(:first_name),
    last_name: value_of(:last_name),
    email: value_of(:email),
    phone: value_of(:phone),
    company: value_of(:company),
    job_title: value_of(:job_title),
  }
}

// Takes each field from `newer`, unless it's blank there.
pub fn Details.overlaid_with(self, newer: Details) -> Details {
  claim every field: Field { result.get(field) == (newer.get(field) else @get(field)) }

  // Nothing is erased.
  claim every field: Field {
    if @get(field) is not none { result.get(field) is not none }
  }

  Details.from_each(field => newer.get(field) else @get(field))
}

// Returns just the values that `saved` doesn't have yet.
pub fn Details.changes_to(self, saved: Details) -> Details {
  // Sending the changes does as much as sending everything.
  claim saved.overlaid_with(result) == saved.overlaid_with(self)
  claim every field: Field {
    if result.get(field) is some(value) { @get(field) == value and saved.get(field) != value }
  }

  Details.from_each(field => if @get(field) == saved.get(field) { none } else { @get(field) })
}

pub fn Details.is_empty(self) -> Bool { self == Details {} }

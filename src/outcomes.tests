import ./details { Details }

const create = Step.send(:create(Details { email: "ann@x.com" }))
const update = Step.send(:update("1", Details { company: "Acme" }))

test "each kind of row has its count" {
  steps = [create, :leave, :combine(0), :reject(:flawed(:no_key)), update, :combine(1)]
  outcomes = of_rows(steps, [:saved, :saved])
  expect outcomes == [
    :created,
    :unchanged,
    :combined,
    :rejected(:not_sent(:flawed(:no_key))),
    :updated,
    :combined,
  ]
  expect count(outcomes)
    == Counts { created: 1, updated: 1, unchanged: 1, combined: 2, rejected: 1 }
}

test "a write that isn't saved takes its repeats with it" {
  steps = [create, update, :combine(0), create, :combine(3)]
  expect of_rows(steps, [:refused("no"), :fails_alone(400)]) == [
    :rejected(:refused("no")),
    :rejected(:fails_alone(400)),
    :rejected(:first_row_rejected(0)),
    :rejected(:unconfirmed),
    :rejected(:first_row_rejected(3)),
  ]
}

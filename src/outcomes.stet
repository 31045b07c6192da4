// Works out what became of each row, from the plan and the server's verdicts.
import ./batches { Verdict }
import ./plan { Problem, Step, Write }

pub type Outcome = created | updated | unchanged | combined | rejected(Reason)

pub type Reason =
  | not_sent(Problem)
  | refused(Text)
  | fails_alone(status: u16)
  | unconfirmed
  | first_row_rejected(first: Size)

// `verdicts` are those of the first steps that send something. The later ones are unconfirmed.
pub fn of_rows(steps: [Step], verdicts: [Verdict]) -> List<Outcome> {
  claim result.size == steps.size
  claim every position, outcome in result { is_truthful(outcome, position, steps, verdicts) }

  // A row isn't passed off as combined when the row that it joined was rejected.
  claim every position, step in steps {
    if step is :combine(first) {
      first < position and (result[position] is :combined) == (result[first] is not :rejected(_))
    }
  }

  var outcomes = List<Outcome>(), sent = 0
  for step in steps {
    outcomes.push(match step {
      :send(write) => of_write(write, verdicts.get(sent))
      :leave => :unchanged
      :combine(first) if outcomes[first] is :rejected(_) => :rejected(:first_row_rejected(first))
      :combine(_) => :combined
      :reject(problem) => :rejected(:not_sent(problem))
    })

    if step is :send(_) { sent += 1 }
  }

  outcomes
}

fn of_write(write: Write, verdict: Verdict?) -> Outcome {
  match verdict else return :rejected(:unconfirmed) {
    :saved => if write is :create(_) { :created } else { :updated }
    :refused(reason) => :rejected(:refused(reason))
    :fails_alone(status) => :rejected(:fails_alone(status))
  }
}

// A row counts as created or updated exactly when the server said that its write was saved.
spec fn is_truthful(outcome: Outcome, position: Int, steps: [Step], verdicts: [Verdict]) -> Bool {
  step = steps.get(position) else return false
  is_saved = verdicts.get(steps[..position].count(earlier => earlier is :send(_))) is some(:saved)
  (outcome is :created) == (step is :send(:create(_)) and is_saved)
    and (outcome is :updated) == (step is :send(:update(_, _)) and is_saved)
    and (outcome is :unchanged) == (step is :leave)
    and (outcome is not :combined or step is :combine(_))
}

pub data Counts { created: Size, updated: Size, unchanged: Size, combined: Size, rejected: Size }

pub fn count(outcomes: [Outcome]) -> Counts {
  // Every row is counted exactly once.
  claim result.created + result.updated + result.unchanged + result.combined + result.rejected
    == outcomes.size

  Counts {
    created: outcomes.count(outcome => outcome is :created),
    updated: outcomes.count(outcome => outcome is :updated),
    unchanged: outcomes.count(outcome => outcome is :unchanged),
    combined: outcomes.count(outcome => outcome is :combined),
    rejected: outcomes.count(outcome => outcome is :rejected(_)),
  }
}

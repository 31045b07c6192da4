// Sends writes in batches, and halves a batch that fails until the culprits are on their own.

pub type BatchSize = Int where it >= 1

// What became of one write. `fails_alone` has the status of a batch that held nothing else.
pub type Verdict = saved | refused(reason: Text) | fails_alone(status: u16)

// What became of one batch. `unavailable` means that it's no use sending any more.
pub type Reply = answered(List<Verdict>) | failed(status: u16) | unavailable(reason: Text)

// Writes are settled in order, so these are the verdicts of the first ones. `stopped_by` says why
// the rest have none.
pub data Delivery { verdicts: List<Verdict> = [], stopped_by: Text? = none }

// When `send` answers, it has to give a verdict for each write, in order.
pub fn deliver<T>(writes: [T], batch_size: BatchSize, send: fn([T]) -> Reply) -> Delivery {
  claim result.verdicts.size <= writes.size
  claim (result.stopped_by is none) == (result.verdicts.size == writes.size)

  var verdicts = List<Verdict>()
  var half_ends = List<Size>()  // Where each half that's waiting ends. The next to send is last.
  while verdicts.size < writes.size {
    start = verdicts.size
    end = half_ends.pop() else (start + min(batch_size, writes.size - start))
    batch = writes[start..end]
    match send(batch) {
      :answered(each_verdict) => {
        if each_verdict.size != batch.size { panic("an answer has a verdict for each write") }
        verdicts.append(each_verdict)
      }
      :failed(status) if batch.size == 1 => verdicts.push(:fails_alone(status))
      :failed(_) => half_ends.extend([end, start + batch.size / 2])
      :unavailable(reason) => return Delivery { verdicts, stopped_by: reason }
    }
  }

  Delivery { verdicts }
}

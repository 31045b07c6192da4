type Kind = good | invalid | poison

fn verdict_for(kind: Kind) -> Verdict {
  match kind {
    :good => :saved
    :invalid => :refused("no")
    :poison => :fails_alone(400)
  }
}

fn reply_to(batch: [Kind]) -> Reply {
  if batch.has(:poison) { :failed(400) } else { :answered(batch.map(kind => verdict_for(kind))) }
}

test "only the culprits are blamed, and the rest are each answered once" (
  kinds: List<Kind>,
  batch_size: BatchSize,
) {
  var answered = 0
  delivery = deliver(kinds, batch_size, batch => {
    expect 1 <= batch.size <= batch_size
    if not batch.has(:poison) { answered += batch.size }
    reply_to(batch)
  })

  expect delivery == Delivery { verdicts: kinds.map(kind => verdict_for(kind)) }
  expect answered == kinds.count(kind => kind != :poison)
}

test "a culprit among 64 costs two calls for each of six halvings" {
  var kinds = List.filled(128, Kind.good), calls = 0
  kinds[each(0..128)] = :poison
  _ = deliver(kinds, 64, batch => {
    calls += 1
    reply_to(batch)
  })

  expect calls == 2 + 2 * 6
}

test "a batch that only fails for its size blames nobody" {
  delivery = deliver(List.filled(10, Kind.good), 10, batch => {
    if batch.size > 3 { :failed(413) } else { reply_to(batch) }
  })

  expect delivery.verdicts == List.filled(10, Verdict.saved)
}

test "nothing more is sent once the server is unavailable" {
  var sizes = List<Size>()
  delivery = deliver([Kind.good, :good, :poison, :good, :good], 4, batch => {
    sizes.push(batch.size)
    if sizes.size == 3 { :unavailable("down") } else { reply_to(batch) }
  })

  expect sizes == [4, 2, 2]
  expect delivery == Delivery { verdicts: [:saved, :saved], stopped_by: "down" }
}

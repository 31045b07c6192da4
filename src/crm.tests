fn test_crm() -> Crm {
  Crm.new(web.Client { site: web.site("https://crm.example") })
}

fn contacts_from(replies: List<web.SendResult>) -> List<Contact> {
  with Http = web.FakeHttp { replies } { test_crm().directory(1).contacts }
}

test "every page is read, even after an empty one or an error" {
  contacts = contacts_from([
    web.reply(200, `{"contacts":[{"id":"1"}],"next":"a"}`),
    web.reply(500),
    web.reply(200, `{"contacts":[],"next":"b"}`),
    web.reply(200, `{"contacts":[{"id":"2"}],"next":null}`),
  ])
  expect contacts.map(contact => contact.id) == ["1", "2"]
}

test "the server's values are tidied as a row's are" {
  page = """
    \{"contacts":[
      \{"id":"1","email":"Ann@X.com","phone":"(415) 555-0100","company":" ","job_title":null\},
      \{"id":"2","email":"unknown","phone":"555","first_name":"Bob ","last_name":"Ray","age":9\}
    ]\}
    """
  expect contacts_from([web.reply(200, page)]).map(contact => contact.details) == [
    Details { email: "ann@x.com", phone: "+14155550100" },
    Details { email: "unknown", phone: "555", first_name: "Bob", last_name: "Ray" },
  ]
}

test "a list that can't be finished is a failure, and not a shorter list" {
  first = web.reply(200, `{"contacts":[{"id":"1"}],"next":"a"}`)
  second = each(first, web.reply(404), web.reply(200, "<html>"), web.reply(200, `{}`))
  expect contacts_from([first, second]) fails error.Error { .. }
}

const new_ann = KeyedWrite { key: "a", id: none, fields: Details { email: "ann@x.com" } }
const bob_moves = KeyedWrite { key: "b", id: "7", fields: Details { company: "Bolt" } }

fn reply_from(replies: List<web.SendResult>, batch: [KeyedWrite] = [new_ann, bob_moves]) -> Reply {
  with Http = web.FakeHttp { replies } { test_crm().save(batch) }
}

test "a batch whose reply is lost is sent again as it was, and its results are paired by key" {
  results =
    `{"results":[{"key":"b","status":"rejected","error":"locked"},{"key":"a","status":"saved"}]}`
  var http = web.FakeHttp { replies: [:timed_out, web.reply(503), web.reply(200, results)] }
  with Http = edit http {
    expect test_crm().save([new_ann, bob_moves]) == :answered([:saved, :refused("locked")])
  }

  body = `{"writes":[{"key":"a","fields":{"email":"ann@x.com"}},`
    + `{"key":"b","id":"7","fields":{"company":"Bolt"}}]}`
  expect http.sent.map(request => request.body) == List.filled(3, copy body.bytes)
}

test "a batch that's refused as a whole has failed" {
  status: u16 = each(400, 409, 413, 422)
  expect reply_from([web.reply(status)]) == :failed(status)
}

test "a 500 is the batch's fault only if the server can still be read" {
  expect reply_from([web.reply(500), web.reply(200)]) == :failed(500)
  expect reply_from(List.filled(7, web.reply(500))) is :unavailable(_)
}

test "a status that no row could cause stops the import" {
  status: u16 = each(301, 401, 403, 404, 429, 503)
  expect reply_from(List.filled(6, web.reply(status)))
    == :unavailable("the server answered with status {status}")
}

test "a lone write has to fail twice" {
  saved = web.reply(200, `{"results":[{"key":"a","status":"saved"}]}`)
  expect reply_from([web.reply(400), saved], [new_ann]) == :answered([:saved])
  expect reply_from([web.reply(400), web.reply(400), saved], [new_ann]) == :failed(400)
}

test "nothing is believed of an answer that doesn't fit the batch" {
  second = each(
    "",
    `,{"key":"a","status":"saved"}`,
    `,{"key":"c","status":"saved"}`,
    `,{"key":"b","status":"queued"}`,
    `,{"key":"b","status":"rejected"},{"key":"b","status":"saved"}`,
  )
  body = `{"results":[{"key":"a","status":"saved"}` + second + `]}`
  expect reply_from([web.reply(200, body)]) is :unavailable(_)
}

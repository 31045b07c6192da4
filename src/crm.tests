fn test_crm() -> Crm {
  Crm.new(web.Client { site: web.site("https://crm.example") })
}

fn contacts_from(replies: List<web.SendResult>) -> List<Contact> {
  with Http = web.FakeHttp { replies } { test_crm().directory(1).contacts }
}

test "every page is read, even after an empty one or an error" {
  contacts = contacts_from([
    web.reply(200, `{"contacts":[{"id":"1"}],"next":"a"}`),
    web.reply(500),
    web.reply(200, `{"contacts":[],"next":"b"}`),
    web.reply(200, `{"contacts":[{"id":"2"}],"next":null}`),
  ])
  expect contacts.map(contact => contact.id) == ["1", "2"]
}

test "the server's values are tidied as a row's are" {
  page = """
    \{"contacts":[
      \{"id":"1","email":"Ann@X.com","phone":"(415) 555-0100","company":" ","job_title":null\},
      \{"id":"2","email":"unknown","phone":"555","first_name":"Bob ","last_name":"Ray","age":9\}
    ]\}
    """
  expect contacts_from([web.reply(200, page)]).map(contact => contact.details) == [
    Details { email: "ann@x.com", phone: "+14155550100" },
    Details { email: "unknown", phone: "555", first_name: "Bob", last_name: "Ray" },
  ]
}

test "a list that can't be finished is a failure, and not a shorter list" {
  first = web.reply(200, `{"contacts":[{"id":"1"}],"next":"a"}`)
  second = each(first, web.reply(404), web.reply(200, "<html>"), web.reply(200, `{}`))
  expect contacts_from([first, second]) fails error.Error { .. }
}

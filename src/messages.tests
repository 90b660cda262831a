// A reply that comes with no receipt, for the tests of other modules.
pub fn bare(reply: Reply) -> Response { Response { reply, receipt: none } }

test "a message is read as it was written" (message: Message) {
  expect Message.parse(message.line().words().list()) == message
}

test "a reply is read as it was written" (response: Response) {
  expect Response.parse(response.line().words().list()) == response
}

test "`receipt=none` quotes a yes that had no receipt, and leaving it out quotes no yes" {
  (line, yes) = each(
    ("ABORT band t1", none),
    ("ABORT band t1 receipt=none", some(Yes { receipt: none })),
    ("ABORT band t1 receipt=r1", some(Yes { receipt: "r1" })),
  )

  message = Message { vendor: :band, ticket: "t1", order: :abort, planner: none, counted_yes: yes }
  expect message.line() == line and Message.parse(line.words().list()) == message
}

import server/scenarios { Checkpoint, checkpoint, last_as_reply, move_clock, wait }
import ./account { signed_in }
import ./claims { claiming }
import ./kitchens { tester }
import ./main { play }
import ./payments { earned, first_debt }
import ./reports { reported, seen_now }

// Waits for what's queued to go, and returns the first line of each mail that they've been sent.
pub fn mails_to(name: Str, since: Checkpoint) -> List<Text> {
  wait(1m)
  sent = since.outgoing_calls("MAIL {name}@example.com")
  sent.map(mail => Text(last_as_reply([mail]).body.lines()[0]))
}

// The first line of the one mail that Ann gets because of `act`, or none if she gets none.
fn mail_after(act: fn()) -> Text? {
  since = checkpoint()
  act()
  sent = mails_to("ann", since)
  if sent.is_empty() { return none }
  expect sent.size == 1
  sent[0]
}

test "a tester is mailed about a question, a release and a payment" with scenarios {
  play(() => {
    (ann, editor) = (tester("ann", :gas), signed_in("admin"))
    id = reported(ann, "Pie")
    expect mail_after(() => editor.send(Server.reports.send_back(seen_now(ann, id), "Why?")))
      == "The editor has a question about your report on Pie. Your place is kept for your answer until 8 March 2027 at 09:00 UTC."
    move_clock(168h)
    expect mail_after(() => editor.send(Server.claims.free_place(seen_now(ann, id))))
      == "The editor has released your place on Pie, so please don't cook it for us."

    ann.send(claiming(id))
    expect mail_after(() => ann.send(Server.claims.free_place(seen_now(ann, id)))) is none

    _ = (earned(ann, "Soup", 12.50), earned(ann, "Stew", 30))
    expect mail_after(() => editor.send(Server.payments.settle(first_debt())))
      == "We've paid you $42.50 for testing our recipes. Thank you."
  })
}

import server/scenarios {
  Checkpoint, TestClient, checkpoint, kill, last_as_reply, move_clock, set_peer, start, wait,
}
import ../share/stage { Stage }
import ./claims
import ./helpers/accounts { signed_in, tester }
import ./helpers/shown { first_debt, held_by, mails_to, methods_for, seen_as, seen_now }
import ./helpers/steps { claiming, posted, report_on, test_again }
import ./helpers/stories { earned, reported }
import ./main { play, set_clock }
import ./payments
import ./recipes
import ./reports

// The first line of the one mail that Ann gets because of `act`, or none if she gets none.
fn mail_after(act: fn()) -> Text? {
  since = checkpoint()
  act()
  sent = mails_to("ann", since)
  if sent.is_empty() { return none }
  expect sent.size == 1
  sent[0]
}

test "a tester is mailed about a question, a release and a payment" with scenarios {
  play(() => {
    (ann, editor) = (tester("ann", :gas), signed_in("admin"))
    id = reported(ann, "Pie")
    expect mail_after(() => editor.send(Server.reports.send_back(seen_now(ann, id), "Why?")))
      == "The editor has a question about your report on Pie. Your place is kept for your answer until 8 March 2027 at 09:00 UTC."
    move_clock(168h)
    expect mail_after(() => editor.send(Server.claims.free_place(seen_now(ann, id)))) == released

    ann.send(claiming(id))
    expect mail_after(() => ann.send(Server.claims.free_place(seen_now(ann, id)))) is none

    _ = (earned(ann, "Soup", 12.50), earned(ann, "Stew", 30))
    expect mail_after(() => editor.send(Server.payments.settle(first_debt())))
      == "We've paid you $42.50 for testing our recipes. Thank you."
  })
}

// The relay is down during `act`. Returns the point at which it came back, once every mail has been
// tried again.
fn with_mail_held_up(act: fn()) -> Checkpoint {
  set_peer("smtp", :down, optional: true)
  act()
  set_peer("smtp", :ok, optional: true)
  since = checkpoint()
  wait(11m)
  since
}

const released = "The editor has released your place on Pie, so please don't cook it for us."

test "a mail that was held up is dropped if its tester has since claimed again or answered"
    with scenarios {
  play(() => {
    (ann, bo, cy) = (tester("ann", :gas), tester("bo", :induction), tester("cy", :gas))
    (editor, pie, soup) = (signed_in("admin"), posted("Pie"), reported(cy, "Soup"))
    for client in [copy ann, copy bo] { client.send(claiming(pie)) }
    bo.send(claiming(soup))  // A place on another recipe makes no difference.
    since = with_mail_held_up(() => {
      for client in [copy ann, copy bo] {
        editor.send(Server.claims.free_place(seen_now(client, pie)))
      }

      ann.send(claiming(pie))
      editor.send(Server.reports.send_back(seen_now(cy, soup), "Which pan?"))
      report_on(cy, soup, "A thin one.")
      if each(false, true) {
        kill()
        start([])
      }
    })

    expect mails_to("bo", since) == [released]
    expect mails_to("ann", since) == [] and mails_to("cy", since) == []
  })
}

test "a release from round 1 goes and names it, though its tester has a place in round 2"
    with scenarios {
  play(() => {
    (ann, bo, editor, id) =
      (tester("ann", :gas), tester("bo", :induction), signed_in("admin"), posted("Pie"))
    for client in [copy ann, bo] { client.send(claiming(id)) }
    (releasing, is_released_first) =
      (Server.claims.free_place(seen_now(ann, id)), each(false, true))
    since = with_mail_held_up(() => {
      if is_released_first { editor.send(releasing) }
      test_again(id)
      ann.send(claiming(id))
      if not is_released_first { editor.send(releasing) }
    })

    expect mails_to("ann", since) == [released.replace("Pie", "Pie (round 1)")]
    expect methods_for(ann, id) == ["2: Bake it."] and held_by(ann, id).round == 2
  })
}

test "a held-up mail is dropped or sent by what has happened in its own round" with scenarios {
  play(() => {
    (ann, editor, answered) = (tester("ann", :gas), signed_in("admin"), each(1, 2))
    id = reported(ann, "Pie")
    test_again(id)
    since = with_mail_held_up(() => {
      ann.send(claiming(id))
      editor.send(Server.claims.free_place(seen_now(ann, id)))
      ann.send(claiming(id))
      report_on(ann, id)
      for round in [1, 2] {
        editor.send(Server.reports.send_back(seen_now(ann, id, round), "Which pan?"))
      }

      report_on(ann, id, round: answered)
    })

    expect mails_to("ann", since).map(mail => Text(mail.cut('.').0))
      == ["The editor has a question about your report on Pie (round {3 - answered})"]
  })
}

test "a release still names its round if the recipe is deleted before it goes" with scenarios {
  play(() => {
    (ann, editor, id) = (tester("ann", :gas), signed_in("admin"), posted("Pie"))
    ann.send(claiming(id))
    test_again(id)
    since = with_mail_held_up(() => {
      editor.send(Server.claims.free_place(seen_now(ann, id)))
      editor.send(Server.recipes.delete(seen_as(editor, id, :open)))
    })

    expect mails_to("ann", since) == [released.replace("Pie", "Pie (round 1)")]
  })
}

type Move = take_place | report | give_back | release | ask | accept | pay

// The stage is none while the tester has no place.
fn moves_at(stage: Stage?) -> List<Move> {
  match stage {
    none => [:take_place]
    some(:cooking) => [:report, :give_back, :release]
    some(:in_review) => [:ask, :accept]
    some(:sent_back) => [:report, :give_back, :ask, :accept]
    some(:accepted) => [:pay]
    some(:paid) => []
  }
}

fn make_move(move: Move, ann: TestClient, editor: TestClient, id: Str) {
  match move {
    :take_place => ann.send(claiming(id))
    :report => report_on(ann, id)
    :give_back => ann.send(Server.claims.free_place(seen_now(ann, id)))
    :release => editor.send(Server.claims.free_place(seen_now(ann, id)))
    :ask => editor.send(Server.reports.send_back(seen_now(ann, id), "Which pan?"))
    :accept => editor.send(Server.reports.accept(seen_now(ann, id)))
    :pay => editor.send(Server.payments.settle(first_debt()))
  }
}

fn stage_of_claim(client: TestClient) -> Stage? {
  client.send(Server.claims.mine()).first()?.held.stage
}

test "whatever happens to a place while mail is held up, the mail that then comes is true"
    with scenarios {
  set_time_limit(5m)
  play(() => {
    (ann, editor, id) = (tester("ann", :gas), signed_in("admin"), posted("Pie"))
    var made = List<Move>()
    since = with_mail_held_up(() => {
      for hour in 10..17 {
        moves = moves_at(stage_of_claim(ann))
        if moves.is_empty() { break }
        set_clock("03-01T{hour}:00:00")
        made.push(moves[each(0..moves.size)])
        make_move(made[made.size - 1], ann, editor, id)
      }
    })

    (mails, stage) = (mails_to("ann", since), stage_of_claim(ann))
    expect mails.count(mail => mail.contains("paid you")) == made.count(move => move == :pay)

    questions = mails.filter(mail => mail.contains("has a question"))
    expect questions.size == (if stage == :sent_back { 1 } else { 0 })
    expect questions.all(mail => mail.ends_with("8 March 2027 at 16:00 UTC."))  // the last move's

    // An earlier release's mail may have been dropped while she had a place again.
    releases = mails.count(mail => mail == released)
    most = if stage is none { made.count(move => move == :release) } else { 0 }
    expect (if made.last() == :release { 1 } else { 0 }) <= releases <= most
  })
}

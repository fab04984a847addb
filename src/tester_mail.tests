import server/scenarios { Checkpoint, TestClient, checkpoint, move_clock, set_peer, wait }
import ../share/stage { Stage }
import ./claims
import ./helpers/accounts { signed_in, tester }
import ./helpers/shown { mails_to, methods_for, place_of, seen_as }
import ./helpers/steps {
  accept, answer_question, ask, claiming, freeing, give_back, pay_first_debt, posted, release,
  report_on, rewrite, starting, test_again,
}
import ./helpers/stories { claimed_soup, earned, reported }
import ./main { play, restart, set_clock }
import ./recipes

test "a mail that the earliest builds queued has no occasion, and goes as it was written" {
  letter = json.decode<Letter>(`{"tester_id":"ann","subject":"Released","text":"Don't cook Pie."}`)
  expect letter.text_to_send(State {}) == "Don't cook Pie."
}

// The first line of the one mail that Ann gets because of `scene`, or none if she gets none.
fn mail_after(scene: fn()) -> Text? {
  since = checkpoint()
  scene()
  sent = mails_to("ann", since)
  if sent.is_empty() { return none }
  expect sent.size == 1
  sent[0]
}

test "a tester is mailed about a question, a release and a payment" with scenarios {
  play(() => {
    ann = tester("ann", :gas)
    id = reported(ann, "Pie")
    expect mail_after(() => ask(ann, id, "Why?"))
      == "The editor has a question about your report on Pie. Your place is kept for your answer until 8 March 2027 at 09:00 UTC."
    move_clock(168h)
    expect mail_after(() => release(ann, id)) == released

    ann.send(claiming(id))
    expect mail_after(() => give_back(ann, id)) is none

    _ = (earned(ann, "Soup", 12.50), earned(ann, "Stew", 30))
    expect mail_after(() => pay_first_debt())
      == "We've paid you $42.50 for testing our recipes. Thank you."
  })
}

// The relay is down during `scene`. Returns the point at which it came back, once every mail has
// been tried again.
fn with_relay_down(scene: fn()) -> Checkpoint {
  set_peer("smtp", :down, optional: true)
  scene()
  set_peer("smtp", :ok, optional: true)
  since = checkpoint()
  wait(11m)
  since
}

const released = "The editor has released your place on Pie, so please don't cook it for us."

test "a mail that was held up is dropped if its tester has since claimed again or answered"
    with scenarios {
  play(() => {
    (ann, bo, cy) = (tester("ann", :gas), tester("bo", :induction), tester("cy", :gas))
    (pie, soup) = (posted("Pie"), reported(cy, "Soup"))
    for client in [copy ann, copy bo] { client.send(claiming(pie)) }
    bo.send(claiming(soup))  // A place on another recipe makes no difference.
    since = with_relay_down(() => {
      for client in [copy ann, copy bo] { release(client, pie) }

      ann.send(claiming(pie))
      ask(cy, soup, "Which pan?")
      answer_question(cy, soup, "A thin one.")
      if each(false, true) { restart() }
    })

    expect mails_to("bo", since) == [released]
    expect mails_to("ann", since) == [] and mails_to("cy", since) == []
  })
}

test "a release from round 1 goes and names it, though its tester has a place in round 2"
    with scenarios {
  play(() => {
    (ann, bo, editor, id) =
      (tester("ann", :gas), tester("bo", :induction), signed_in("admin"), posted("Pie"))
    for client in [copy ann, bo] { client.send(claiming(id)) }
    (releasing, is_released_first) = (freeing(ann, id), each(false, true))
    since = with_relay_down(() => {
      if is_released_first { editor.send(releasing) }
      test_again(id)
      ann.send(claiming(id))
      if not is_released_first { editor.send(releasing) }
    })

    expect mails_to("ann", since) == [released.replace("Pie", "Pie (round 1)")]
    expect methods_for(ann, id) == ["2: Bake it."] and place_of(ann, id).round == 2
  })
}

test "a held-up mail is dropped or sent by what has happened in its own round" with scenarios {
  play(() => {
    (ann, answered) = (tester("ann", :gas), each(1, 2))
    id = reported(ann, "Pie")
    test_again(id)
    since = with_relay_down(() => {
      ann.send(claiming(id))
      release(ann, id)
      ann.send(claiming(id))
      report_on(ann, id)
      for round in [1, 2] { ask(ann, id, "Which pan?", round) }

      answer_question(ann, id, "A thin one.", round: answered)
    })

    expect mails_to("ann", since).map(mail => Text(mail.cut('.').0))
      == ["The editor has a question about your report on Pie (round {3 - answered})"]
  })
}

test "a mail keeps the title that it was queued with, unless its recipe has got another round"
    with scenarios {
  play(() => {
    ((cy, id), editor, is_new_round) = (claimed_soup(), signed_in("admin"), each(false, true))
    report_on(cy, id)
    since = with_relay_down(() => {
      ask(cy, id, "Which pan?")
      if is_new_round {
        _ = editor.send(starting(id, written => { written.brief.title = "Broth" }))
      } else {
        rewrite(editor, id, brief => { brief.title = "Broth" })
      }
    })

    name = if is_new_round { "Broth (round 1)" } else { "Soup" }
    expect mails_to("cy", since) == [
      "The editor has a question about your report on {name}. Your place is kept for your answer until 13 June 2027 at 09:00 UTC.",
    ]
  })
}

test "a release still names its round if the recipe is deleted before it goes" with scenarios {
  play(() => {
    (ann, editor, id) = (tester("ann", :gas), signed_in("admin"), posted("Pie"))
    ann.send(claiming(id))
    test_again(id)
    since = with_relay_down(() => {
      release(ann, id)
      editor.send(Server.recipes.delete(seen_as(editor, id, :open)))
    })

    expect mails_to("ann", since) == [released.replace("Pie", "Pie (round 1)")]
  })
}

type Action = take_place | report | answer | give_back | release | ask | accept | pay

// The stage is none while the tester has no place.
fn actions_at(stage: Stage?) -> List<Action> {
  match stage {
    none => [:take_place]
    some(:cooking) => [:report, :give_back, :release]
    some(:in_review) => [:ask, :accept]
    some(:sent_back) => [:answer, :give_back, :ask, :accept]
    some(:accepted) => [:pay]
    some(:paid) => []
  }
}

fn act(action: Action, ann: TestClient, id: Str) {
  match action {
    :take_place => ann.send(claiming(id))
    :report => report_on(ann, id)
    :answer => answer_question(ann, id, "A thin one.")
    :give_back => give_back(ann, id)
    :release => release(ann, id)
    :ask => ask(ann, id, "Which pan?")
    :accept => accept(ann, id)
    :pay => pay_first_debt()
  }
}

fn stage_of_claim(client: TestClient) -> Stage? {
  client.send(Server.claims.mine()).first()?.assignment.stage
}

test "whatever happens to a place while mail is held up, the mail that then comes is true"
    with scenarios {
  set_time_limit(5m)
  play(() => {
    (ann, id) = (tester("ann", :gas), posted("Pie"))
    var made = List<Action>()
    since = with_relay_down(() => {
      for hour in 10..17 {
        actions = actions_at(stage_of_claim(ann))
        if actions.is_empty() { break }
        set_clock("03-01T{hour}:00:00")
        made.push(actions[each(0..actions.size)])
        act(made[made.size - 1], ann, id)
      }
    })

    (mails, stage) = (mails_to("ann", since), stage_of_claim(ann))
    expect mails.count(mail => mail.contains("paid you")) == made.count(action => action == :pay)

    questions = mails.filter(mail => mail.contains("has a question"))
    expect questions.size == (if stage == :sent_back { 1 } else { 0 })
    expect questions.all(mail => mail.ends_with("8 March 2027 at 16:00 UTC."))  // the last action's

    // An earlier release's mail may have been dropped while she had a place again.
    releases = mails.count(mail => mail == released)
    most = if stage is none { made.count(action => action == :release) } else { 0 }
    expect (if made.last() == :release { 1 } else { 0 }) <= releases <= most
  })
}

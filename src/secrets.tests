// Each of these plays a scene twice, changing only a secret, and fails if any route then sends an
// outsider something different.
import calls { Edit, Seen }
import json
import server/scenarios { Reply, TestClient, anonymous }
import server/two_worlds
import ../share/kitchen { Stove }
import ../share/places { Needs }
import ./claims { Assignment }
import ./helpers/accounts { id_of, invited, set_kitchen, signed_in, tester }
import ./helpers/guesses { try_guesses }
import ./helpers/samples { made_up, sample, unanswered }
import ./helpers/shown { first_debt, place_of, seen_now }
import ./helpers/steps {
  accept, answer_question, answering, ask, claiming, freeing, moving, posted, report_on, starting,
  test_again,
}
import ./helpers/stories { reported }
import ./main { play }
import ./payments
import ./recipes { Manuscript }
import ./report { Outcome }
import ./reports
import ./round { Lines }

with scenarios

// Bo is invited, so that two_worlds sees how a password is set, and can try that too.
fn outsider_on(stove: Stove) -> TestClient {
  (bo, _) = invited("bo")
  set_kitchen(bo, stove, :confident)
  bo
}

test "a tester can't tell that there's a draft" {
  set_time_limit(5m)
  two_worlds.run(play, worlds => {
    (editor, bo) = (signed_in("admin"), outsider_on(:gas))
    drafting = Server.recipes.add(sample("Soup"), true)
    reply =
      worlds.secretly(owner: editor, outsiders: [bo, anonymous()], () => editor.post_call(drafting))

    try_guesses([bo, anonymous()], made_up(json.decode<Text>(reply.body), id_of(editor, "bo")))
  })
}

fn set_method(editor: TestClient, id: Str, method: Lines) -> Reply {
  saved = editor.send(Server.recipes.manuscript(id, 1))
  editor.post_call(Server.recipes.revise(id, 1, Edit.of(saved, Manuscript { ..saved, method })))
}

test "a place on one recipe tells a tester nothing of another's method" {
  set_time_limit(5m)
  two_worlds.run(play, worlds => {
    (editor, bo, id) = (signed_in("admin"), outsider_on(:gas), posted("Soup"))
    bo.send(claiming(posted("Pie")))
    _ = worlds.secretly_either(
      owner: editor,
      outsiders: [bo, anonymous()],
      () => set_method(editor, id, "Boil it."),
      () => set_method(editor, id, "Bake it."),
    )

    guess = Manuscript { ..sample("Soup"), method: "Boil it." }
    try_guesses([bo, anonymous()], made_up(id, id_of(editor, "bo")), guess)
  })
}

test "a place in round 1 tells a tester nothing of round 2's method" {
  set_time_limit(5m)
  two_worlds.run(play, worlds => {
    (editor, bo, id) = (signed_in("admin"), outsider_on(:coil), posted("Soup", one_gas_one_other))
    bo.send(claiming(id))

    // Its one place is for gas, so he can't learn the method by claiming it.
    _ = worlds.secretly_either(
      owner: editor,
      outsiders: [bo, anonymous()],
      () => editor.post_call(starting(id, written => { written = for_gas("Boil it.") })),
      () => editor.post_call(starting(id, written => { written = for_gas("Bake it.") })),
    )

    try_guesses([bo, anonymous()], Assignment { ..place_of(bo, id), round: 2 }, for_gas("Boil it."))
  })
}

const one_gas_one_other = Needs { places: 2, stoves: [:gas], wants_beginner: false }

fn for_gas(method: Lines) -> Manuscript {
  Manuscript { ..sample("Soup", Needs { ..one_gas_one_other, places: 1 }), method }
}

test "a place in round 2 tells a tester nothing of round 1's method" {
  set_time_limit(5m)
  two_worlds.run(play, worlds => {
    (editor, ann, bo, id) =
      (signed_in("admin"), tester("ann", :gas), outsider_on(:gas), posted("Soup"))
    _ = worlds.secretly_either(
      owner: editor,
      outsiders: [bo, anonymous()],
      () => set_method(editor, id, "Boil it."),
      () => set_method(editor, id, "Fry it."),
    )

    ann.send(claiming(id))
    test_again(id)
    bo.send(claiming(id))
    guess = Manuscript { ..sample("Soup"), method: "Boil it." }
    try_guesses([bo, anonymous()], Assignment { ..place_of(bo, id), round: 1 }, guess)
  })
}

test "a tester can't tell whether another has moved their place or claimed afresh" {
  set_time_limit(5m)
  two_worlds.run(play, worlds => {
    (ann, bo, editor) = (tester("ann", :gas), outsider_on(:induction), signed_in("admin"))
    id = posted("Soup")
    for client in [copy ann, copy bo] { client.send(claiming(id)) }
    _ = editor.send(starting(id, written => { written.brief.fee = 5 }))
    (assignment, move, claim_afresh) = (place_of(ann, id), moving(ann, id), claiming(id))
    _ = worlds.secretly_either(
      owner: ann,
      outsiders: [bo],
      () => ann.post_call(move),
      () => {
        ann.send(Server.claims.free_place(Seen.of(assignment)))
        ann.post_call(claim_afresh)
      },
    )

    try_guesses([bo], assignment)
  })
}

test "a tester can't tell who holds a place" {
  set_time_limit(5m)
  two_worlds.run(play, worlds => {
    (ann, amy, bo) = (tester("ann", :gas), tester("amy", :gas), outsider_on(:induction))
    (editor, id) = (signed_in("admin"), posted("Soup"))
    call = claiming(id)
    _ = worlds.secretly_either(
      owner: editor,
      outsiders: [bo],
      () => ann.post_call(call),
      () => amy.post_call(call),
    )

    try_guesses([bo], made_up(id, id_of(editor, "ann")))
  })
}

// Gives an outsider a place, and shows two_worlds how a report and an answer are sent.
fn answer_once(outsider: TestClient, id: Str) {
  outsider.send(claiming(id))
  report_on(outsider, id)
  ask(outsider, id, "Which pot?")
  answer_question(outsider, id, "A deep one.")
}

test "a tester can't tell that another on their recipe has reported, or been paid" {
  set_time_limit(5m)
  two_worlds.run(play, worlds => {
    (ann, bo, editor) = (tester("ann", :gas), outsider_on(:induction), signed_in("admin"))
    id = posted("Soup")
    ann.send(claiming(id))
    answer_once(bo, id)
    unreported = place_of(ann, id)
    _ = worlds.secretly(owner: ann, outsiders: [bo], () => {
      report_on(ann, id)
      accept(ann, id)
      editor.post_call(Server.payments.settle(first_debt()))
    })

    try_guesses([bo], unreported)
  })
}

test "a tester can't tell what an editor asked another on their recipe" {
  set_time_limit(5m)
  two_worlds.run(play, worlds => {
    (ann, bo, editor) = (tester("ann", :gas), outsider_on(:induction), signed_in("admin"))
    id = reported(ann, "Soup")
    answer_once(bo, id)
    ask(bo, id, "Which pot?")
    seen = seen_now(ann, id)
    _ = worlds.secretly_either(
      owner: ann,
      outsiders: [bo],
      () => editor.post_call(Server.reports.send_back(seen, "Which pan?")),
      () => editor.post_call(Server.reports.send_back(seen, "Did you really cook it?")),
    )

    try_guesses([bo], Assignment {
      ..seen.value,
      stage: :sent_back,
      question: unanswered("Which pan?"),
    })
  })
}

test "a tester can't tell what another on their recipe answered" {
  set_time_limit(5m)
  two_worlds.run(play, worlds => {
    (ann, bo) = (tester("ann", :gas), outsider_on(:induction))
    id = reported(ann, "Soup")
    bo.send(claiming(id))
    report_on(bo, id)
    for client in [copy ann, copy bo] { ask(client, id, "Which pan?") }
    assignment = place_of(ann, id)
    _ = worlds.secretly_either(
      owner: ann,
      outsiders: [bo],
      () => ann.post_call(answering(assignment, "A thin one.")),
      () => ann.post_call(answering(assignment, "A wok.")),
    )

    try_guesses([bo], assignment)
  })
}

test "a tester can't tell whether another is owed a fee" {
  set_time_limit(5m)
  two_worlds.run(play, worlds => {
    (ann, bo, editor) = (tester("ann", :gas), outsider_on(:induction), signed_in("admin"))
    seen = seen_now(ann, reported(ann, "Soup"))
    call = Server.reports.accept(seen)
    _ = worlds.secretly(owner: ann, outsiders: [bo], () => editor.post_call(call))
    try_guesses([bo], Assignment { ..seen.value, stage: :accepted })
  })
}

test "a tester can't tell what a freed place's report said" {
  set_time_limit(5m)
  two_worlds.run(play, worlds => {
    (ann, bo, id) = (tester("ann", :gas), outsider_on(:induction), posted("Soup"))
    ann.send(claiming(id))
    answer_once(bo, id)
    (unreported, editor) = (place_of(ann, id), signed_in("admin"))
    _ = worlds.secretly_either(
      owner: editor,
      outsiders: [bo],
      () => report_and_leave(ann, id, :failed),
      () => report_and_leave(ann, id, :worked),
    )

    try_guesses([bo], unreported)
  })
}

fn report_and_leave(client: TestClient, id: Str, outcome: Outcome) -> Reply {
  report_on(client, id, outcome: outcome)
  ask(client, id, "Which pan?")
  client.post_call(freeing(client, id))
}

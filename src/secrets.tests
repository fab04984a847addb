// Each of these plays a scene twice, changing only a secret, and fails if any route then sends an
// outsider something different.
import calls { Edit }
import server/scenarios { Reply, TestClient, anonymous }
import server/two_worlds
import ./account { signed_in }
import ./claims { claiming }
import ./kitchens { tester }
import ./main { play }
import ./payments { first_debt }
import ./recipe { Lines }
import ./recipes { Manuscript, posted, sample }
import ./reports { report_on, seen_now }

with scenarios

test "a tester can't tell that there's a draft" {
  set_time_limit(5m)
  two_worlds.run(play, worlds => {
    (editor, bo) = (signed_in("admin"), tester("bo", :gas))
    drafting = Server.recipes.add(sample("Soup"), true)
    _ = worlds.secretly(
      owner: editor,
      outsiders: [bo, anonymous()],
      () => editor.post_call(drafting),
    )
  })
}

fn set_method(editor: TestClient, id: Str, method: Lines) -> Reply {
  saved = editor.send(Server.recipes.manuscript(id))
  editor.post_call(Server.recipes.revise(id, Edit.of(saved, Manuscript { ..saved, method })))
}

test "a place on one recipe tells a tester nothing of another's method" {
  set_time_limit(5m)
  two_worlds.run(play, worlds => {
    (editor, bo, id) = (signed_in("admin"), tester("bo", :gas), posted("Soup"))
    bo.send(claiming(posted("Pie")))
    _ = worlds.secretly_either(
      owner: editor,
      outsiders: [bo, anonymous()],
      () => set_method(editor, id, "Boil it."),
      () => set_method(editor, id, "Bake it."),
    )
  })
}

test "a tester can't tell who holds a place" {
  set_time_limit(5m)
  two_worlds.run(play, worlds => {
    (ann, amy, call) = (tester("ann", :gas), tester("amy", :gas), claiming(posted("Soup")))
    _ = worlds.secretly_either(
      owner: signed_in("admin"),
      outsiders: [tester("bo", :induction)],
      () => ann.post_call(call),
      () => amy.post_call(call),
    )
  })
}

test "a tester can't tell that another on their recipe has reported, or been paid" {
  set_time_limit(5m)
  two_worlds.run(play, worlds => {
    (ann, bo, editor) = (tester("ann", :gas), tester("bo", :induction), signed_in("admin"))
    id = posted("Soup")
    ann.send(claiming(id))
    bo.send(claiming(id))
    _ = worlds.secretly(owner: ann, outsiders: [bo], () => {
      report_on(ann, id)
      editor.send(Server.reports.accept(seen_now(ann, id)))
      editor.post_call(Server.payments.settle(first_debt()))
    })
  })
}

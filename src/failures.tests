// What a round remembers of the reports whose places were freed.
import server/scenarios { TestClient, kill, move_clock, start }
import ./account { signed_in }
import ./claims { claiming }
import ./desk { Progress }
import ./kitchens { tester }
import ./main { play }
import ./moves { claimed_soup }
import ./recipes { seen_as }
import ./report { Outcome }
import ./reports { ask, conclude, report_on, seen_now }
import ./payments

with scenarios

// Cy's report, if she sends one, is sent back, and her place is then freed.
fn leave(cy: TestClient, id: Str, outcome: Outcome? = :failed, is_released: Bool = false) {
  if outcome is some(said) {
    report_on(cy, id, "It curdled.", outcome: said)
    ask(cy, id, "Did you use salt?")
  }

  if is_released { move_clock(168h) }
  freer = if is_released { signed_in("admin") } else { copy cy }
  freer.send(Server.claims.free_place(seen_now(cy, id)))
}

fn pass(di: TestClient, id: Str) {
  di.send(claiming(id))
  conclude(di, id, :worked)
}

fn progress_once_closed(id: Str) -> Progress {
  editor = signed_in("admin")
  editor.send(Server.recipes.close(seen_as(editor, id, :open)))
  editor.send(Server.desk.overviews())[0].progress
}

test "a round isn't Passed if a freed place's report said that it failed or needed changes" {
  play(() => {
    ((cy, id), di, editor) = (claimed_soup(), tester("di", :gas), signed_in("admin"))
    outcome: Outcome? = each(some(Outcome.failed), some(:needed_changes), some(:worked), none)
    pass(di, id)
    leave(cy, id, outcome, is_released: each(false, true))
    if each(false, true) {
      kill()
      start([])
    }

    expect editor.send(Server.desk.overviews()).map(row => (row.progress, row.accepted, row.fees))
      == [(:recruiting, 1, 10)]
    expect progress_once_closed(id)
      == (if outcome is none | some(:worked) { :passed } else { :needs_work })
    expect editor.send(Server.payments.owed()).map(payee => payee.name) == ["di"]
  })
}

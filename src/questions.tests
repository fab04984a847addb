// The seven days that a tester has to answer a question.
import server/scenarios { TestClient, kill, start, stored_rows }
import ./account { signed_in }
import ./claims { claiming, held_by }
import ./kitchens { tester }
import ./main { play, set_clock }
import ./recipes { june, posted_until }
import ./reports { report_on, seen_now }

with scenarios

// Ann reports on June 1 on a recipe that's due the next day, and is asked a question on June 5.
// Returns her, the editor and the recipe's id.
fn asked_on_june_5() -> (TestClient, TestClient, Text) {
  set_clock("06-01T09:00:00")
  (ann, editor, id) = (tester("ann", :gas), signed_in("admin"), posted_until(june(2)))
  ann.send(claiming(id))
  report_on(ann, id)
  asking = Server.reports.send_back(seen_now(ann, id), "Which pan?")
  set_clock("06-05T09:00:00")
  editor.send(asking)
  (ann, editor, id)
}

test "for seven days from a question, a place isn't released or overdue, even after a restart" {
  play(() => {
    (ann, editor, id) = asked_on_june_5()
    if each(false, true) {
      kill()
      start([])
    }

    set_clock("06-12T08:59:59")
    expect editor.send(Server.claims.free_place(seen_now(ann, id))) fails e
      and e.message.contains("12 June 2027 at 09:00 UTC")
    expect not held_by(ann, id).is_overdue

    set_clock("06-12T09:00:00")
    expect held_by(ann, id).is_overdue
    editor.send(Server.claims.free_place(seen_now(ann, id)))
    expect ann.send(Server.claims.mine()).is_empty() and stored_rows("reports").is_empty()
  })
}

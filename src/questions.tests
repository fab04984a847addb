// The seven days that a tester has to answer a question.
import sim
import test_tabs { css }
import server/scenarios { TestClient, becomes_true, stored_rows }
import ./claims
import ./desk
import ./helpers/accounts { signed_in, tester }
import ./helpers/samples { june }
import ./helpers/shown { place_of, seen_now }
import ./helpers/steps {
  accept, answer_question, ask, asking, claiming, give_back, posted_until, release, report_on,
}
import ./main { play, restart, set_clock }

with scenarios

// Ann reports on June 1 on a recipe that's due the next day, and is asked a question on June 5.
// Returns her, the editor and the recipe's id.
fn asked_on_june_5() -> (TestClient, TestClient, Text) {
  set_clock("06-01T09:00:00")
  (ann, editor, id) = (tester("ann", :gas), signed_in("admin"), posted_until(june(2)))
  ann.send(claiming(id))
  report_on(ann, id)
  call = asking(ann, id, "Which pan?")
  set_clock("06-05T09:00:00")
  editor.send(call)
  (ann, editor, id)
}

test "for seven days from a question, a place isn't released or overdue, even after a restart" {
  sim.set_max_delay(0ms)  // so that the question is asked on the stroke of 09:00
  play(() => {
    (ann, _, id) = asked_on_june_5()
    if each(false, true) { restart() }

    set_clock("06-12T08:59:59")
    expect release(ann, id) fails e and e.message.contains("12 June 2027 at 09:00 UTC")
    expect not place_of(ann, id).is_overdue

    set_clock("06-12T09:00:00")
    expect place_of(ann, id).is_overdue
    release(ann, id)
    expect ann.send(Server.claims.mine()).is_empty() and stored_rows("reports").is_empty()
  })
}

test "a second question starts the days again, and doesn't stop a giving back or an acceptance" {
  play(() => {
    (ann, editor, id) = asked_on_june_5()
    stale = seen_now(ann, id)
    set_clock("06-10T09:00:00")
    if each(false, true) { answer_question(ann, id, "A thin one.") }
    ask(ann, id, "Which pan?")

    set_clock("06-13T09:00:00")
    for seen in [stale, seen_now(ann, id)] {
      expect editor.send(Server.claims.free_place(seen)) fails e
        and e.message
          == "They have until 17 June 2027 at 09:00 UTC to answer, and can't be released before then."
    }

    if each(false, true) {
      give_back(ann, id)
      expect ann.send(Server.claims.mine()).is_empty()
    } else {
      accept(ann, id)
      expect place_of(ann, id).stage is :accepted and place_of(ann, id).kept_until is none
    }
  })
}

test "both pages say when the days end, and afterward the tester can still answer" with test_tabs {
  play(() => {
    (ann, editor, id) = asked_on_june_5()
    set_clock("06-12T08:59:00")
    (hers, theirs) = (ann.open_tab("/recipes/{id}"), editor.open_tab("/recipes/{id}"))
    asked = "The editor has a question about your report."
    expect hers.texts(css(".alert.warning"))
      == ["{asked} Your place is kept for your answer until Jun 12, 2027, 9:00 AM."]
    expect theirs.is_visible("They have until Jun 12, 2027, 9:00 AM to answer.")
    expect theirs.texts(css(".review button")) == ["Accept for $40", "Ask a question"]
    expect not hers.is_visible("Overdue") and not theirs.is_visible("Overdue")
    expect editor.send(Server.desk.overviews())[0].overdue == 0

    expect becomes_true(
      70s,
      () => theirs.is_visible("Release the place") and hers.is_visible("Overdue"),
    )
    expect theirs.is_visible("Overdue") and hers.texts(css(".alert.warning")) == [asked]
    expect editor.send(Server.desk.overviews())[0].overdue == 1
    hers.type("Your answer", "A thin one.")
    hers.click("Send my answer")
    expect place_of(ann, id).stage is :in_review
  })
}

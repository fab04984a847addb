// The date by which a tester has to report, when an editor changes the round's.
import test_tabs { css }
import server/scenarios { TestClient }
import ./desk
import ./helpers/accounts { signed_in, tester }
import ./helpers/samples { june }
import ./helpers/shown { place_of }
import ./helpers/steps { claiming, give_back, posted_until, rewrite }
import ./main { play, set_clock }

with scenarios

fn move_date(id: Str, day: Int) {
  rewrite(signed_in("admin"), id, brief => { brief.due = june(day) })
}

// On June 1 Ann claims a recipe that's due on June 20. That's changed to June 10, and Bo claims.
// Returns them and the recipe's id.
fn claimed_around_an_edit() -> (TestClient, TestClient, Text) {
  set_clock("06-01T09:00:00")
  (ann, bo, id) = (tester("ann", :gas), tester("bo", :induction), posted_until(june(20)))
  ann.send(claiming(id))
  move_date(id, 10)
  bo.send(claiming(id))
  (ann, bo, id)
}

test "an earlier date stops claims sooner, but a tester keeps the one that they claimed under" {
  play(() => {
    (ann, bo, id) = claimed_around_an_edit()
    set_clock("06-15T09:00:00")
    expect tester("cy", :gas, :beginner).send(claiming(id)) fails e
      and e.message == "This recipe's due date has passed."
    expect place_of(bo, id).is_overdue and not place_of(ann, id).is_overdue
    expect signed_in("admin").send(Server.desk.overviews())[0].overdue == 1

    set_clock("06-21T11:59:59")
    expect not place_of(ann, id).is_overdue
    set_clock("06-21T12:00:00")
    expect place_of(ann, id).is_overdue
  })
}

test "a tester's pages give their own date, and an editor sees it where it differs" with test_tabs {
  play(() => {
    (ann, bo, id) = claimed_around_an_edit()
    for (client, date) in [(copy ann, "Jun 20, 2027"), (bo, "Jun 10, 2027")] {
      expect client.open_tab("/").is_visible("Report by {date}")
      expect client.open_tab("/recipes/{id}").is_visible("Report by {date}")
      expect client.open_tab("/my-tests").is_visible("$40 · Report by {date}")
    }

    set_clock("06-15T09:00:00")
    hers = ann.open_tab("/recipes/{id}")
    expect hers.is_visible("Report by Jun 20, 2027") and not hers.is_visible("Overdue")
    theirs = signed_in("admin").open_tab("/recipes/{id}")
    expect theirs.is_visible("Report by Jun 10, 2027")
    expect theirs.texts(css(".review :is(.terms, .danger)")) == [
      "Gas · Confident · $40 · Report by Jun 20, 2027",
      "Induction · Confident · $40",
      "Overdue",
    ]
  })
}

test "a later date holds for everyone until it's changed again, and a new claim takes today's" {
  play(() => {
    (ann, bo, id) = claimed_around_an_edit()
    set_clock("06-15T09:00:00")
    move_date(id, 25)
    for assignment in [place_of(ann, id), place_of(bo, id)] {
      expect assignment.due == june(25) and not assignment.is_overdue
    }

    move_date(id, 18)
    expect (place_of(ann, id).due, place_of(bo, id).due) == (june(20), june(18))

    give_back(ann, id)
    ann.send(claiming(id))
    expect place_of(ann, id).due == june(18)
  })
}

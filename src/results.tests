// The table that compares a recipe's rounds.
import test_tabs { css }
import server/scenarios
import ../share/kitchen { Stove }
import ../share/places { Needs }
import ./helpers/accounts { set_kitchen, signed_in, tester }
import ./helpers/shown { results }
import ./helpers/steps { ask, claiming, conclude, pay_first_debt, posted, report_on, starting }
import ./helpers/stories { failed_risotto, rewrite_risotto }
import ./main { play }

with scenarios, test_tabs

test "each round has its own results, and a required kitchen with none is not tried" {
  play(() => {
    (ann, bo, id) = failed_risotto()
    rewrite_risotto(id)
    (heading, first) = (
      "Round | Gas | Induction | Beginners",
      "Round 1 | 1 × Worked as written | 1 × Didn't work | –",
    )
    expect results(id) == [heading, "Round 2 | Not tried | Not tried | –", first]

    for client in [copy ann, copy bo] {
      client.send(claiming(id))
      conclude(client, id, :worked)
    }

    expect results(id)
      == [heading, "Round 2 | 1 × Worked as written | 1 × Worked as written | –", first]
    for address in ["/recipes/{id}", "/recipes/{id}?round=1"] {
      expect bo.open_tab(address).count(css(".results, .review")) == 0
    }
  })
}

test "just accepted reports count, under the kitchen that each was claimed with" {
  play(() => {
    id = posted("Soup", Needs { places: 7, stoves: [:wood], wants_beginner: true })
    expect results(id) == ["Round | Wood | Beginners", "Round 1 | Not tried | Not tried"]

    (ann, bo, cy) = (tester("ann", :gas, :beginner), tester("bo", :gas), tester("cy", :gas))
    (di, ed) = (tester("di", :wood, :beginner), tester("ed", :coil))
    for client in [copy ann, copy bo, copy cy, copy di, copy ed] { client.send(claiming(id)) }
    set_kitchen(ann, :ceramic, :expert)
    conclude(ann, id, :needed_changes)
    editor = signed_in("admin")
    pay_first_debt()
    for client in [bo, cy] { conclude(client, id, :worked) }
    for client in [copy di, copy ed] { report_on(client, id) }
    ask(ed, id, "Which pan?")

    _ = editor.send(starting(id, written => {
      written.brief.needs = Needs { places: 1, stoves: [:induction], wants_beginner: false }
    }))

    expect results(id) == [
      "Round | Gas | Induction | Wood | Beginners",
      "Round 2 | – | Not tried | – | –",
      "Round 1 | 2 × Worked as written 1 × Needed changes | – | Not tried | 1 × Needed changes",
    ]
  })
}

test "the kitchens' columns have equal widths, and cut off no result" {
  set_time_limit(2m)
  play(() => {
    stoves: List<Stove> = each([:gas, :induction], [:gas, :induction, :coil, :ceramic, :wood])
    (id, ann) =
      (posted("Soup", Needs { places: 5, stoves, wants_beginner: true }), tester("ann", :gas))
    ann.send(claiming(id))
    conclude(ann, id, :worked)
    tab = signed_in("admin").open_tab("/recipes/{id}")
    for width in [390, 800, 1280] {
      tab.resize(width, 800)
      cells = tab.bounding_boxes(css(".results tbody :is(th, td)"))[1..]
      expect cells.size == stoves.size + 1
      expect cells.all(it => (it.width - cells[0].width).abs() < 1.0)
      expect not tab.overflows_horizontally(css(".results td:has(.outcomes)"))
    }
  })
}

import test_tabs { css }
import server/scenarios { wait }
import ./helpers/accounts { signed_in, tester }
import ./helpers/samples { march, sample }
import ./helpers/steps {
  accept, claiming, close, conclude, pay_first_debt, posted, report_on, rewrite,
}
import ./helpers/stories { earned }
import ./main { play }
import ./recipes

test "the desk shows how far each recipe has got, and adds them up" with scenarios, test_tabs {
  play(() => {
    (editor, ann) = (signed_in("admin"), tester("ann", :gas))
    one_gas_cook = Needs { places: 1, stoves: [:gas], wants_beginner: false }

    _ = editor.send(Server.recipes.add(sample("Bun"), true))
    ann.send(claiming(posted("Cake")))
    pie = posted("Pie", one_gas_cook)
    ann.send(claiming(pie))
    report_on(ann, pie)
    rewrite(editor, earned(ann, "Soup", 12.50), brief => { brief.needs = one_gas_cook })
    pay_first_debt()
    stew = posted("Stew")
    rewrite(editor, stew, brief => { brief.due = march(1) })
    ann.send(claiming(stew))
    wait(48h)

    tab = editor.open_tab("/desk")
    expect tab.texts(css(".stats dd")) == ["2", "1", "1", "$132.50"]
    expect ["taken", "open", "held"].map(use => tab.count(css(".place.{use}"))) == [4, 3, 4]
    cells = tab.texts(css("tbody :is(th, td)")).filter(text => text != "")
    expect cells.chunks(6).map(row => row.join(" | ")) == [
      "Bun | Weeknights | Draft | 0 of 0 | Mar 15, 2027 | $0",
      "Cake | Weeknights | Finding testers | 0 of 1 | Mar 15, 2027 | $40",
      "Pie | Weeknights | Being tested | 0 of 1 | Mar 15, 2027 | $40",
      "Soup | Weeknights | Needs work | 1 of 1 | Mar 15, 2027 | $12.50",
      "Stew | Weeknights | Short of kitchens | 0 of 1 1 overdue | Mar 1, 2027 | $40",
    ]
  })
}

test "a recipe that closes with no testers isn't called tested" with scenarios {
  play(() => {
    editor = signed_in("admin")
    id = posted("Toast", Needs { places: 1, stoves: [], wants_beginner: false })
    close(id)
    expect editor.send(Server.desk.overviews())[0].progress is :stalled
  })
}

test "a recipe is Passed just if all its reports are accepted, and say that it worked"
    with scenarios {
  play(() => {
    id = posted("Soup", Needs { places: 2, stoves: [:gas], wants_beginner: false })
    (ann, bo, editor) = (tester("ann", :gas), tester("bo", :coil), signed_in("admin"))
    (first, second) =
      (each(Outcome.worked, :needed_changes, :failed), each(Outcome.worked, :failed))
    for client in [copy ann, copy bo] { client.send(claiming(id)) }
    conclude(ann, id, first)
    report_on(bo, id, outcome: second)
    expect editor.send(Server.desk.overviews())[0].progress is :testing

    accept(bo, id)
    expect editor.send(Server.desk.overviews())[0].progress
      == (if first == :worked and second == :worked { :passed } else { :needs_work })

    rewrite(editor, id, brief => {
      brief.needs = Needs { places: 3, stoves: [:gas], wants_beginner: true }
    })

    close(id)
    expect editor.send(Server.desk.overviews())[0].progress is :stalled
  })
}

test "the desk can be filtered on Passed or on Needs work" with scenarios, test_tabs {
  play(() => {
    ann = tester("ann", :gas)
    for (title, outcome) in [("Pie", Outcome.worked), ("Soup", Outcome.failed)] {
      id = posted(title, Needs { places: 1, stoves: [], wants_beginner: false })
      ann.send(claiming(id))
      conclude(ann, id, outcome)
    }

    (status, title) = each(("Passed", "Pie"), ("Needs work", "Soup"))
    tab = signed_in("admin").open_tab("/desk")
    tab.click("Filter by Status")
    tab.click(status)
    expect tab.texts(css("tbody :is(a, .badge)")) == [title, status]
  })
}

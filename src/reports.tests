import test_tabs { css }
import server/scenarios { becomes_true, move_clock, stored_rows, wait }
import ./helpers/accounts { signed_in, tester }
import ./helpers/samples { unanswered }
import ./helpers/shown { place_of, seen_now }
import ./helpers/steps {
  accept, answer_question, ask, claiming, close, freeing, posted, release, report_on,
}
import ./helpers/stories { claimed_soup, reported }
import ./main { play }
import ./people

test "a report can only be changed when it's sent back, and is accepted as it was last read"
    with scenarios {
  play(() => {
    (ann, editor) = (tester("ann", :gas), signed_in("admin"))
    id = reported(ann, "Risotto")
    expect report_on(ann, id) fails e and e.message == "You've already sent your report."

    first_version = seen_now(ann, id)
    editor.send(Server.reports.send_back(first_version, "Which pan?"))
    expect editor.send(Server.reports.unread()).is_empty()
    corrected = Findings { outcome: :needed_changes, minutes: 90, notes: "It caught in my pan." }
    answer_question(ann, id, "A thin one.", corrected)
    expect editor.send(Server.reports.accept(first_version)) fails e
      and e.code == "changed_elsewhere"

    accept(ann, id)
    expect place_of(ann, id).stage is :accepted
    expect ask(ann, id, "Sure?") fails e and e.message == "That report has already been accepted."
  })
}

test "a place isn't freed while its report is waiting, or once that's accepted" with scenarios {
  play(() => {
    (ann, editor) = (tester("ann", :gas), signed_in("admin"))
    id = reported(ann, "Risotto")
    if each(false, true) { accept(ann, id) }
    for client in [copy ann, editor] {
      expect client.send(freeing(ann, id)) fails e
        and e.message == "This place's report is in, so it can't be freed."
    }
  })
}

test "freeing a place whose report was sent back removes the report too" with scenarios {
  play(() => {
    ann = tester("ann", :gas)
    id = reported(ann, "Risotto")
    ask(ann, id, "Did you cook it?")
    move_clock(168h)
    release(ann, id)
    ann.send(claiming(id))
    expect place_of(ann, id).stage is :cooking and place_of(ann, id).question is none
    expect accept(ann, id) fails e and e.message == "They haven't sent a report yet."
  })
}

test "a late report is taken, but not one from someone without a place" with scenarios {
  play(() => {
    (id, ann) = (posted("Risotto"), tester("ann", :gas))
    ann.send(claiming(id))
    wait(24h * 20)
    report_on(ann, id)
    copied = Edit.of(none, place_of(ann, id).findings)
    expect tester("bo", :gas).send(Server.reports.send(id, 1, copied)) fails e
      and e.kind is :not_found
  })
}

test "nobody accepts their own report, even after being made an editor" with scenarios {
  play(() => {
    ann = tester("ann", :gas)
    seen = seen_now(ann, reported(ann, "Risotto"))
    expect ann.send(Server.reports.accept(seen)) fails e and e.message == "That's only for editors."
    signed_in("admin").send(Server.people.set_role(seen.value.tester_id, :editor))
    expect ann.send(Server.reports.accept(seen)) fails e
      and e.message == "Another editor has to deal with your own report."
  })
}

// ## Through the page

test "a tester sends a report, and answers the editor's question" with scenarios, test_tabs {
  play(() => {
    (id, ann) = (posted("Risotto"), tester("ann", :gas))
    tab = ann.open_tab("/recipes/{id}")
    tab.click("Claim a place")
    tab.click("Didn't work")
    tab.type("Minutes it took you", "60")
    tab.type("What happened?", " ")
    tab.click("Send my report")
    expect tab.is_visible("Write a few words, up to 4,000 characters.")
    tab.type("What happened?", "It stuck.")
    tab.click("Send my report")
    expect tab.texts(css(".stage, .findings > :not(small), .notes"))
      == ["With the editor", "Didn't work", "Took 1 hr (15 min under)", "It stuck."]
    expect not tab.is_visible("Give my place back")

    ask(ann, id, "Which pan?")
    expect becomes_true(15s, () => tab.is_visible("The editor asked: Which pan?"))
    expect tab.value("What happened?") == "It stuck."
    tab.type("Your answer", "A steel one.")
    tab.type("What happened?", "It stuck to my steel pan.")
    tab.click("Send my answer")
    expect tab.texts(css(".stage, .notes")) == ["With the editor", "It stuck to my steel pan."]
  })
}

test "no radio button covers an outcome's words, in a report's form or an answer's"
    with scenarios, test_tabs {
  set_time_limit(2m)
  play(() => {
    (cy, id) = claimed_soup()
    if each(false, true) {
      report_on(cy, id)
      ask(cy, id, "Which pan?")
    }

    tab = cy.open_tab("/recipes/{id}")
    for width in [320, 390, 600, 1280] {
      tab.resize(width, 800)
      (words, buttons) =
        (tab.bounding_boxes(css(".tile > span")), tab.bounding_boxes(css(".tile > input")))
      expect words.size == 3 and buttons.size == 3
      for i, it in words { expect it.x + it.width < buttons[i].x }
    }
  })
}

test "a claim is overdue once its date has passed, until it's reported on"
    with scenarios, test_tabs {
  play(() => {
    (id, ann) = (posted("Risotto"), tester("ann", :gas))
    ann.send(claiming(id))
    expect not place_of(ann, id).is_overdue
    wait(24h * 16)
    expect ann.open_tab("/recipes/{id}").is_visible("Overdue")
    report_on(ann, id)
    expect not place_of(ann, id).is_overdue
  })
}

test "an editor works through the reports, oldest first" with scenarios, test_tabs {
  play(() => {
    (ann, bo) = (tester("ann", :gas), tester("bo", :wood, :beginner))
    soup = reported(bo, "Soup")
    wait(1h)
    risotto = reported(ann, "Risotto")
    tab = signed_in("admin").open_tab("/reports")
    expect tab.texts(css(".review :is(h2, h3, .terms)"))
      == ["Soup", "bo", "Wood · Beginner · $40", "Risotto", "ann", "Gas · Confident · $40"]
    expect tab.is_visible("Took 1 hr 30 min (15 min over)")
      and tab.texts(css("nav .badge")) == ["2"]

    tab.click(css(".review:first-child button", text: "Accept for $40"))
    tab.click("Ask a question")
    tab.type("Your question", "Which pan?")
    tab.click("Send it back")
    expect tab.is_visible("No reports are waiting.") and tab.count(css("nav .badge")) == 0
    expect place_of(bo, soup).stage is :accepted
      and place_of(ann, risotto).question == unanswered("Which pan?")
  })
}

test "an editor releases a place, unless its report gets there first" with scenarios, test_tabs {
  play(() => {
    (id, ann, reports_first) = (posted("Risotto"), tester("ann", :gas), each(false, true))
    ann.send(claiming(id))
    tab = signed_in("admin").open_tab("/recipes/{id}")
    tab.click("Release the place")
    tab.set_network(:late_request(2s))
    tab.click("Release it")
    if reports_first { report_on(ann, id) }
    wait(20s)
    expect tab.count(css(".place.taken")) == (if reports_first { 1 } else { 0 })
    expect tab.is_visible("Nobody has claimed a place yet.") != reports_first
  })
}

test "a tester is warned that giving their place back deletes their report"
    with scenarios, test_tabs {
  play(() => {
    ann = tester("ann", :gas)
    id = reported(ann, "Risotto")
    ask(ann, id, "Which pan?")
    tab = ann.open_tab("/recipes/{id}")
    tab.click("Give my place back")
    expect tab.has_text(css("dialog"), "Your report will be deleted.")
  })
}

test "whoever frees a place is first told what will come of it" with scenarios, test_tabs {
  play(() => {
    (id, ann, editor) = (posted("Risotto"), tester("ann", :gas), signed_in("admin"))
    (has_report, is_closed, is_own) = (each(false, true), each(false, true), each(false, true))
    ann.send(claiming(id))
    if has_report {
      report_on(ann, id)
      ask(ann, id, "Which pan?")
      if not is_own { move_clock(168h) }
    }

    if is_closed { close(id) }

    tab = (if is_own { ann } else { editor }).open_tab("/recipes/{id}")
    tab.click(if is_own { "Give my place back" } else { "Release the place" })
    (warning, reports_before) = (tab.texts(css("dialog")).join(" "), stored_rows("reports").size)
    tab.click(if is_own { "Give it back" } else { "Release it" })

    expect warning.contains("won't be paid")
    if stored_rows("reports").size < reports_before { expect warning.contains("deleted") }
    expect warning.contains(`still see that it said "Needed changes"`) == has_report
    if is_own {
      expect warning.contains("may take it") == (ann.post_call(claiming(id)).status() == 200)
    }
  })
}

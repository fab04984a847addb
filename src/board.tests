import test_tabs { css }
import server/scenarios { becomes_true, move_clock, wait }
import ../share/places { Needs }
import ./helpers/accounts { joined, set_kitchen, signed_in, tester }
import ./helpers/samples { march, sample, usual_needs }
import ./helpers/shown { drawn_places }
import ./helpers/steps { claiming, close, posted, rewrite }
import ./main { play }
import ./recipes

test "a card's places and explanation follow other people's claims" with scenarios, test_tabs {
  play(() => {
    call = claiming(posted("Risotto"))
    tab = tester("ann", :wood).open_tab("/")
    expect tab.texts(css(".fee, .facts span")) == ["$40", "1 hr 15 min", "Report by Mar 15, 2027"]
    expect drawn_places(tab)
      == ["Open to anyone", "Held for a gas cook", "Held for an induction cook"]
    expect tab.is_visible("Open to you")

    tester("bo", :coil).send(call)
    tester("cy", :gas).send(call)
    last_place = "The last place is waiting for an induction cook who is a beginner."
    expect becomes_true(15s, () => tab.is_visible(last_place))
    expect tab.is_visible("Held for other kitchens")
    expect drawn_places(tab) == [
      "Taken by a gas cook",
      "Taken by an electric coil cook",
      "Held for an induction cook who is a beginner",
    ]
  })
}

test "a beginner's place is drawn as held, and then as theirs" with scenarios, test_tabs {
  play(() => {
    call = claiming(posted("Toast", Needs { places: 2, stoves: [], wants_beginner: true }))
    ann = tester("ann", :wood, :beginner)
    tab = ann.open_tab("/")
    expect drawn_places(tab) == ["Open to anyone", "Held for a beginner"]
    expect tab.is_visible("Needs your kitchen")
    ann.send(call)
    tab.reload()
    expect drawn_places(tab) == ["Taken by a wood stove cook who is a beginner", "Open to anyone"]
  })
}

test "the board has just the open recipes, with the soonest due first" with scenarios, test_tabs {
  play(() => {
    (editor, tab) = (signed_in("admin"), joined("ann").open_tab("/"))
    expect tab.is_visible("No recipes need testing just now.")
      and tab.is_visible("Describe my kitchen")
    tab.close()

    for (title, day) in [("Later", 20), ("Sooner", 2), ("Latest", 30), ("Past", 1)] {
      rewrite(editor, posted(title), brief => { brief.due = march(day) })
    }

    _ = editor.send(Server.recipes.add(sample("Draft"), true))
    close(posted("Closed"))
    wait(48h)  // It's still March 2 in the last time zone.
    expect signed_in("ann").open_tab("/").texts(css("h2")) == ["Sooner", "Later", "Latest"]
  })
}

test "a tester narrows the board to what they can claim, or searches it" with scenarios, test_tabs {
  play(() => {
    _ = posted("Gas risotto")
    _ = posted("Anyone's soup", Needs { ..usual_needs, stoves: [] })
    _ = posted("Smoky soup", Needs { ..usual_needs, places: 1, stoves: [:wood] })
    tab = tester("ann", :gas).open_tab("/")
    tab.click("Open to me (2)")
    expect tab.texts(css("h2")) == ["Gas risotto", "Anyone's soup"]
    tab.click("Needs my kitchen (1)")
    expect tab.texts(css("h2")) == ["Gas risotto"]
    tab.type("Search recipes", "SOUP")
    expect tab.is_visible("No recipes match that.")
    tab.click("All (2)")
    expect tab.texts(css("h2")) == ["Anyone's soup", "Smoky soup"]
  })
}

test "a link to a filtered board doesn't hide it from a newcomer" with scenarios, test_tabs {
  play(() => {
    _ = posted("Risotto")
    expect joined("ann").open_tab("/?show=open").texts(css("h2")) == ["Risotto"]
  })
}

test "the board only leaves out a recipe for a filter that's shown" with scenarios, test_tabs {
  play(() => {
    _ = (posted("Risotto"), posted("Soup", Needs { ..usual_needs, stoves: [] }))
    _ = posted("Smoky soup", Needs { ..usual_needs, places: 1, stoves: [:wood] })
    set_kitchen(signed_in("admin"), :gas, :expert)
    for person in [tester("ann", :gas), joined("bo"), signed_in("admin")] {
      tab = person.open_tab("/")
      for filter in ["everything", "open", "needed"] {
        tab.visit("/?show={filter}")
        cards = tab.count(css(".recipe-card"))
        match tab.texts(css("[aria-pressed=true]")).first() {
          some(pressed) => expect pressed.ends_with("({cards})")
          none => expect cards == 3
        }
      }
    }
  })
}

test "a card draws every place within two rows, however narrow it is" with scenarios, test_tabs {
  set_time_limit(2m)
  play(() => {
    counts = [5, 13, 23, 24]
    for places in counts { _ = posted("Risotto", Needs { ..usual_needs, places }) }
    tab = joined("ann").open_tab("/")
    for width in [320, 720, 1280] {
      tab.resize(width, 800)
      for at, places in counts {
        card = ".recipe-card:nth-child({at + 1})"
        (frame, discs) = (tab.bounding_box(css(card)), tab.bounding_boxes(css("{card} .place")))
        expect discs.size == places and Set.of(discs.map(it => it.y.to_fixed(0))).size <= 2
        expect discs.all(it => it.width >= 15.0 and it.x + it.width <= frame.x + frame.width)
      }
    }
  })
}

// ## One recipe

test "a newcomer describes their kitchen, claims a recipe, and gives the place back"
    with scenarios, test_tabs {
  play(() => {
    _ = posted("Risotto")
    tab = joined("ann").open_tab("/")
    tab.click("Risotto")
    expect tab.texts(css(".ingredients li")) == ["Rice", "Stock"] and tab.count(css(".method")) == 0
    for label in ["Describe my kitchen", "Gas", "Expert", "Save my kitchen", "Claim a place"] {
      tab.click(label)
    }

    expect tab.is_visible("You have a place as a gas cook (expert).")
    expect tab.texts(css(".method li")) == ["Toast the rice.", "Add the stock."]
    expect tab.texts(css(".requirements li"))
      == ["Gas stove found", "Induction stove still wanted", "A beginner still wanted"]

    tab.click("Give my place back")
    tab.click("Give it back")
    expect tab.is_visible("Claim a place") and tab.count(css(".method, .met")) == 0
  })
}

test "a tester who loses the race for the last open place is told whom the rest are for"
    with scenarios, test_tabs {
  play(() => {
    address =
      "/recipes/{posted("Risotto", Needs { places: 2, stoves: [:gas], wants_beginner: false })}"
    (ann, bo) = (tester("ann", :wood).open_tab(address), tester("bo", :coil).open_tab(address))
    bo.set_network(:late_request(2s))
    bo.click("Claim a place")
    ann.click("Claim a place")
    wait(10s)
    expect ann.is_visible("Give my place back") and not bo.is_visible("Give my place back")
    expect bo.has_text(css("#notices"), "The last place is waiting for a gas cook.")
    expect not bo.is_visible("Claim a place")
  })
}

test "a claim is made once, whatever the network does" with scenarios, test_tabs {
  play(() => {
    tab = tester("ann", :gas).open_tab("/recipes/{posted("Risotto")}")
    tab.set_network(each(:lost_request(1), :lost_reply(1), :repeat(5s)))
    tab.click("Claim a place")
    wait(45s)
    expect tab.count(css(".place.taken")) == 1 and not tab.has_text(css("body"), "already")
  })
}

test "a tester is shown the fee and the kitchen that they claimed with" with scenarios, test_tabs {
  play(() => {
    (id, ann) = (posted("Risotto"), tester("ann", :gas, :beginner))
    ann.send(claiming(id))
    set_kitchen(ann, :wood, :expert)
    rewrite(signed_in("admin"), id, brief => { brief.fee = 12.50 })
    tab = ann.open_tab("/")
    expect tab.texts(css(".fee")) == ["$40"]
    tab.click("Risotto")
    expect tab.is_visible("$40 is your fee")
    expect tab.is_visible("You have a place as a gas cook (beginner).")
    expect tester("bo", :gas).open_tab("/recipes/{id}").texts(css(".fee")) == ["$12.50"]
  })
}

test "a recipe that has stopped taking testers says so, even to one who has a place"
    with scenarios, test_tabs {
  play(() => {
    (id, ann) = (posted("Risotto"), tester("ann", :gas))
    ann.send(claiming(id))
    wait(24h * 16)
    tab = ann.open_tab("/recipes/{id}")
    expect tab.is_visible("This recipe's due date has passed, so it isn't taking new testers.")
    close(id)
    tab.reload()
    expect tab.is_visible("This recipe isn't taking new testers.")
      and tab.is_visible("Send my report")
  })
}

test "a closed recipe's places aren't drawn as open to anyone" with scenarios, test_tabs {
  play(() => {
    id = posted("Risotto")
    tester("ann", :gas, :beginner).send(claiming(id))
    close(id)
    tab = tester("bo", :induction).open_tab("/recipes/{id}")
    expect drawn_places(tab)
      == ["Taken by a gas cook who is a beginner", "Empty", "Missing an induction cook"]
    expect tab.texts(css(".requirements small")) == ["found", "missing", "found"]
  })
}

type Phase = draft | open | closed | past_due

test "each screen invites cooks to a recipe exactly when it would take them"
    with scenarios, test_tabs {
  play(() => {
    (editor, phase) = (signed_in("admin"), each(Phase.draft, :open, :closed, :past_due))
    id = editor.send(Server.recipes.add(sample("Risotto"), phase == :draft))
    if phase == :closed { close(id) }

    if phase == :past_due { move_clock(24h * 16) }
    takes_cooks = tester("ann", :gas).post_call(claiming(id)).status() == 200
    expect takes_cooks == (phase == :open)

    tab = editor.open_tab("/")
    for address in ["/", "/desk", "/recipes/{id}"] {
      tab.visit(address)
      words = tab.screen().lower_ascii()
      invitations = ["open to", "held for", "waiting for", "still wanted"]
      expect invitations.any(it => words.contains(it)) == takes_cooks
    }
  })
}

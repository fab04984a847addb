import tasks
import server/scenarios { anonymous, wait }
import ../share/places { Needs }
import ./helpers/accounts { joined, set_kitchen, signed_in, tester }
import ./helpers/samples { sample, usual_needs }
import ./helpers/shown { place_of, seen_as }
import ./helpers/steps { claiming, close, freeing, posted, rewrite }
import ./main { play, restart }
import ./recipes

test "the last places are refused to kitchens that they aren't waiting for" with scenarios {
  play(() => {
    call = claiming(posted("Risotto"))
    tester("ann", :wood).send(call)
    expect tester("bo", :coil, :beginner).send(call) fails e
      and e.message.starts_with(
        "The last 2 places are waiting for a gas cook and an induction cook"
      )
    tester("cy", :gas).send(call)
    expect tester("di", :induction).send(call) fails e
      and e.message == "The last place is waiting for an induction cook who is a beginner."
    tester("ed", :induction, :beginner).send(call)
    expect tester("flo", :gas, :beginner).send(call) fails e
      and e.message == "Every place is taken."
  })
}

test "of four wood stoves that claim together, one gets in, beside the two that are needed"
    with scenarios {
  play(() => {
    call = claiming(posted("Risotto"))
    var racers = ["ann", "bo", "cy", "di"].map(name => tester(name, :wood))
    racers += [tester("ed", :gas), tester("flo", :induction, :beginner)]
    simulate(only: [], () => {
      got_in = tasks.map_index(racers.size, i => racers[i].post_call(call).status() == 200)
      expect got_in[..4].count(it => it) == 1 and got_in[4] and got_in[5]
    })
  })
}

test "of two cooks who could each be let in, but not both, just one is" with scenarios {
  play(() => {
    call = claiming(posted("Risotto", Needs { ..usual_needs, places: 2 }))
    racers = [tester("ann", :gas), tester("bo", :induction)]
    replies = simulate(only: [], () => tasks.map_index(2, i => racers[i].post_call(call)))
    expect replies.count(reply => reply.status() == 200) == 1
    expect replies.count(reply => reply.contains("cook who is a beginner")) == 1
  })
}

test "later edits to a profile or a fee don't alter a claim" with scenarios {
  play(() => {
    (id, ann) =
      (posted("Risotto", Needs { ..usual_needs, places: 2 }), tester("ann", :gas, :beginner))
    ann.send(claiming(id))
    set_kitchen(ann, :induction, :expert)
    rewrite(signed_in("admin"), id, brief => { brief.fee = 25 })

    assignment = place_of(ann, id)
    expect assignment.kitchen == Kitchen { stove: :gas, experience: :beginner }
      and assignment.fee == 40
    expect tester("bo", :gas, :beginner).send(claiming(id)) fails e
      and e.message == "The last place is waiting for an induction cook."
    expect ann.send(claiming(id)) fails e and e.message.starts_with("You already have a place")
  })
}

test "a place that's given back is held for that kind of kitchen again" with scenarios {
  play(() => {
    id = posted("Risotto", Needs { places: 1, stoves: [:gas], wants_beginner: false })
    (ann, bo) = (tester("ann", :gas), tester("bo", :wood))
    ann.send(claiming(id))
    giving_back = freeing(ann, id)
    expect bo.send(giving_back) fails e and e.kind is :not_found
    ann.send(giving_back)
    expect bo.send(claiming(id)) fails e
      and e.message == "The last place is waiting for a gas cook."

    // A screen that still shows her first claim can't give back her second.
    wait(1m)
    ann.send(claiming(id))
    expect ann.send(giving_back) fails e and e.code == "changed_elsewhere"
  })
}

test "an editor can't delete a claimed recipe, or ask for more than its places could give"
    with scenarios {
  play(() => {
    (id, editor) = (posted("Risotto"), signed_in("admin"))
    tester("ann", :wood).send(claiming(id))
    expect rewrite(editor, id, brief => { brief.needs.places = 2 }) fails e
      and e.message == "This needs at least 3 places, counting the 1 already taken."
    expect rewrite(editor, id, brief => { brief.needs.stoves = [:gas, :induction, :coil] }) fails e
      and e.message.starts_with("This needs at least 4 places")
    rewrite(editor, id, brief => { brief.needs.stoves = [:gas, :induction, :wood] })
    expect editor.send(Server.recipes.delete(seen_as(editor, id, :open))) fails e
      and e.message.contains("Close it instead")
  })
}

test "a claim is refused if the recipe has changed or closed since it was read" with scenarios {
  play(() => {
    (id, editor, ann) = (posted("Risotto"), signed_in("admin"), tester("ann", :gas))
    stale = claiming(id)
    rewrite(editor, id, brief => { brief.fee = 5 })
    expect ann.send(stale) fails e and e.code == "changed_elsewhere"
    close(id)
    expect ann.send(stale) fails e and e.message == "This recipe isn't taking testers any more."
  })
}

test "claims are taken until the due date has ended everywhere" with scenarios {
  play(() => {
    (call, _, _) = (claiming(posted("Risotto")), tester("ann", :gas), tester("bo", :gas))
    wait(24h * 15 + 2h)  // It's 11:00 UTC on March 16.
    signed_in("ann").send(call)
    wait(1h)
    expect signed_in("bo").send(call) fails e and e.message == "This recipe's due date has passed."
  })
}

test "only a tester with a kitchen can claim, and not a draft" with scenarios {
  play(() => {
    (call, editor) = (claiming(posted("Risotto")), signed_in("admin"))
    expect anonymous().send(call) fails e and e.kind is :signed_out
    expect joined("ann").send(call) fails e and e.message.starts_with("Describe your kitchen")
    set_kitchen(editor, :gas, :expert)
    expect editor.send(call) fails e and e.message == "Editors can't take testing places."
    draft = editor.send(Server.recipes.add(sample("Soup"), true))
    expect tester("bo", :gas).send(claiming(draft)) fails e and e.kind is :not_found
  })
}

test "a claim is saved once, through crashes, lost replies and a restart" with scenarios {
  set_time_limit(5m)
  play(() => {
    (call, ann) = (claiming(posted("Risotto")), tester("ann", :wood))
    same_request = ann.with_header("idempotency-key", "first-claim")
    _ = simulate(() => same_request.post_call(call))
    same_request.send(call)
    restart()
    expect ann.send(Server.claims.mine()).size == 1
    expect tester("bo", :wood).send(call) fails e and e.message.starts_with("The last 2 places")
  })
}

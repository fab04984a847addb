import calls { Edit }
import server/access_test { Customer }
import server/scenarios { anonymous }
import server/two_worlds
import ../share/kitchen { Stove }
import ../share/places { Needs }
import ./helpers/accounts { invited, joined, signed_in, tester }
import ./helpers/guesses { try_guesses }
import ./helpers/samples { made_up }
import ./helpers/shown { seen_now }
import ./helpers/steps { answer_question, ask, claiming, moving, posted, rewrite, test_again }
import ./helpers/stories { reported }
import ./main { play }
import ./people
import ./report { Findings }
import ./reports

// This fails if a user can see or change what's another's, or use what's only for editors. It finds
// each export by itself. What the app is meant to share is listed here.
test "each route keeps users apart" with scenarios {
  set_time_limit(5m)
  access_test.run(play, set_up_users, [
    :shared("/_calls/account/join"),
    :shared("/_calls/reset/*"),
    :shared_reply("/_calls/board/postings"),
    :shared_input("/_calls/board/recipe_page", "id"),
    :shared_input("/_calls/claims/on_recipe", "id"),
    :shared_input("/_calls/claims/take_place", "id"),
    :shared_table("recipes"),  // `State.rules` keeps apart the claims in a round's row.
    :untested("/_calls/moves/* /_calls/reports/answer"),  // The next tests have them.
  ])
}

// A move has to follow the start of a round, and the test above only tries a start that comes last.
test "a move keeps users apart" with scenarios {
  set_time_limit(5m)
  access_test.run(play, set_up_mover, [
    :untested("/* except /_calls/moves/* /_calls/claims/mine"),
    :shared_table("recipes"),
  ])
}

fn set_up_mover(name: Str) -> Customer {
  (user, admin, id) = (tester(name, :gas), signed_in("admin"), posted("Soup"))
  user.send(claiming(id))
  test_again(id)
  user.send(moving(user, id))
  Customer { people: [user], staff: [admin] }
}

// An answer has to follow a question, which the first test also has to have last.
test "an answer keeps users apart" with scenarios {
  set_time_limit(5m)
  access_test.run(play, set_up_answerer, [
    :untested("/* except /_calls/reports/answer /_calls/claims/mine"),
    :shared_table("recipes"),
  ])
}

fn set_up_answerer(name: Str) -> Customer {
  user = tester(name, :gas)
  id = reported(user, "Stew")
  ask(user, id, "Which pot, {name}?")
  answer_question(user, id, "{name}'s thin one.")
  Customer { people: [user], staff: [signed_in("admin")] }
}

// The test above lets a `:shared` route send anything. This one plays a scene twice, changing only
// a secret, and fails if any route then sends an outsider something different. secrets.tests
// has more like it.
test "only editors can tell what a member's email address is" with scenarios {
  set_time_limit(5m)
  two_worlds.run(play, worlds => {
    (admin, (bo, bo_id)) = (signed_in("admin"), invited("bo"))
    _ = worlds.secretly_either(
      owner: admin,
      outsiders: [bo, anonymous()],
      () => admin.post_call(Server.people.invite("Ann", "ann@example.com", :tester)),
      () => admin.post_call(Server.people.invite("Ann", "amy@example.com", :tester)),
    )

    try_guesses([bo, anonymous()], made_up(posted("Soup"), bo_id))
  })
}

// List what a lower role may use after `except`, so that a route that's added later is refused too.
const only_for_admins = """
  /_calls/people/* except /_calls/people/list /_calls/people/invite /_calls/people/withdraw
  /_calls/people/set_disabled
  """

// This is called for each of two users, on one server. If the test can't make an export work, it
// prints a line to add here, and a release waits for that.
fn set_up_users(name: Str) -> Customer {
  (user, signed_out, admin) = (tester(name, :gas), joined("old-{name}"), signed_in("admin"))
  expect signed_out.post("/_calls/sign_out", "").status() == 204
  ((clerk, _), (leaver, leaver_id)) =
    (invited("clerk-{name}", :editor), invited("left-{name}", :editor))
  soup = posted("Soup")
  user.send(claiming(posted("Risotto")))
  stew = posted("Stew")
  user.send(claiming(stew))
  burned = Findings { outcome: :failed, minutes: 90, notes: "{name} burned it." }
  _ = user.send(Server.reports.send(stew, 1, Edit.of(none, some(burned))))
  (bread, pie) = (seen_now(user, reported(user, "Bread")), seen_now(user, reported(user, "Pie")))

  // Each of these only works once, so they come last, where the test can have others try them
  // first.
  admin.send(Server.reports.send_back(bread, "Which flour, {name}?"))
  admin.send(Server.reports.accept(pie))
  for stove in Stove.all {
    needs = Needs { places: 3, stoves: [stove], wants_beginner: false }
    rewrite(admin, soup, brief => { brief.needs = needs })
  }

  Customer {
    people: [user],
    staff: [copy admin, copy clerk],  // They may see every user's data.
    staff_only: [
      "/_calls/people/*",
      "/_calls/recipes/*",
      "/_calls/desk/*",
      "/_calls/kitchens/pool",
      "/_calls/payments/*",
      "/_calls/reports/* except /_calls/reports/send /_calls/reports/answer",
    ],
    refused: [(signed_out, "/_calls/account/my_name"), (clerk, only_for_admins)],
    leavers: [(leaver, admin.new_call(Server.people.set_disabled(leaver_id, true)))],
  }
}

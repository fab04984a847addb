// Reads what people are shown. None of these changes what's saved.
import calls { Seen }
import test_tabs { BrowserTab, css }
import server/scenarios { Checkpoint, TestClient, last_as_reply, wait }
import ../board { RoundPage }
import ../claims { Assignment }
import ../moves { Move }
import ../payments { Debt }
import ../recipes { Listing }
import ../round { Status }
import ./accounts { signed_in }

pub fn latest_listing(editor: TestClient, id: Str) -> Listing {
  editor.send(Server.board.recipe_page(id, none)).latest.listing
}

pub fn seen_as(editor: TestClient, id: Str, status: Status) -> Seen<Listing> {
  Seen.of(Listing { ..latest_listing(editor, id), status })
}

// The rounds that a recipe's page has for them, newest first. A tester's has one.
pub fn rounds_shown(client: TestClient, id: Str, asked: Int? = none) -> List<RoundPage> {
  match client.send(Server.board.recipe_page(id, asked)).content {
    :for_editor(rounds) => rounds
    :for_tester(shown, _) => [shown]
  }
}

// Each round that they can open, with its method if they're given that.
pub fn methods_for(client: TestClient, id: Str) -> List<Text> {
  var found = List<Text>()
  for asked in [some(3), some(2), some(1), none] {
    for page in rounds_shown(client, id, asked) {
      line = "{page.posting.listing.round}: {page.method else "-"}"
      if not found.has(line) { found.push(line) }
    }
  }

  found
}

pub fn moves_for(client: TestClient, id: Str) -> List<Move> {
  match client.send(Server.board.recipe_page(id, none)).content {
    :for_editor(_) => []
    :for_tester(_, moves) => moves
  }
}

pub fn places_of(client: TestClient) -> List<Assignment> {
  client.send(Server.claims.mine()).map(card => card.assignment)
}

// The claim that this tester has in that round of the recipe, or else their newest on it.
pub fn place_of(client: TestClient, id: Str, round: Int? = none) -> Assignment {
  all = places_of(client).filter(assignment => assignment.recipe_id == id)
  found = all.last_where(assignment => round is none or round == assignment.round)
  copy (found else panic("they have no such claim"))
}

pub fn seen_now(client: TestClient, id: Str, round: Int? = none) -> Seen<Assignment> {
  Seen.of(place_of(client, id, round))
}

pub fn terms_of(client: TestClient) -> List<Text> {
  places_of(client).map(it => "round {it.round}, {it.kitchen.stove.name}, {it.fee}, {it.due}")
}

// All that each tester is owed, as an editor would confirm it.
pub fn debts(editor: TestClient) -> List<Debt> {
  editor.send(Server.payments.owed())
    .map(payee => Debt { tester_id: payee.tester_id, fees: payee.owed.map(it => it.fee) })
}

pub fn first_debt() -> Seen<Debt> { Seen.of(debts(signed_in("admin"))[0]) }

// Waits for what's queued to go, and returns the first line of each mail that they've been sent.
pub fn mails_to(name: Str, since: Checkpoint) -> List<Text> {
  wait(1m)
  sent = since.outgoing_calls("MAIL {name}@example.com")
  sent.map(mail => Text(last_as_reply([mail]).body.lines()[0]))
}

// ## Through the page

// What each place that's drawn says about itself, in order.
pub fn drawn_places(tab: BrowserTab) -> List<Text> {
  List.filled_by(
    tab.count(css(".place")),
    i => tab.name_of(css(".places li:nth-child({i + 1}) .place")),
  )
}

// Each report's words, and then its questions and answers.
pub fn conversation(tab: BrowserTab) -> List<Text> { tab.texts(css(".notes, .exchange p")) }

// The heading, and then a line for each round.
pub fn results(id: Str) -> List<Text> {
  tab = signed_in("admin").open_tab("/recipes/{id}")
  width = tab.count(css(".results thead th"))
  cells = tab.texts(css(".results :is(th, td)"))
  tab.close()
  cells.chunks(width).map(row => row.join(" | "))
}

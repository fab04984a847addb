// Plays long runs of drawn steps on the server and on the plain model. They have to agree on which
// steps are refused, and on what people are then shown.
import calls { Edit, Seen }
import random
import server/scenarios { TestClient, checkpoint, move_clock }
import ../share/kitchen { Experience, Kitchen, Stove }
import ../share/places { Needs }
import ../share/stage { Stage }
import ./access { Standing }
import ./board { Posting, RoundPage }
import ./claims { Assignment, Card }
import ./desk { Progress }
import ./helpers/accounts { id_of, invited, set_kitchen, signed_in }
import ./helpers/samples { made_up, march, sample, unanswered }
import ./helpers/shown { debts, places_of }
import ./helpers/steps { answering, posted }
import ./main { play, restart }
import ./model { Kind, Model, Person, Place, Round, RoundIndex, Step }
import ./moves { Move }
import ./payments { Debt, OwedFee }
import ./people
import ./recipes { Listing, Manuscript }
import ./report { Findings, Outcome }
import ./reports
import ./round { Usd }

const steps_in_a_run = 150
const testers: List<Person> = [:ann, :bo, :cy, :di]
const stoves_in_use: List<Stove> = [:gas, :induction, :coil]  // so few that kitchens often match

// Drawn fees are up to 149 cents more, so they fall on both sides of the first recipe's $40.
const lowest_fee: Usd = 39.25

test "the server agrees with a plain model through a long run" (seed: Int) with scenarios {
  set_time_limit(5m)
  play(() => {
    var server = Running.set_up(), model = first_model()
    for step in draw_run(seed) {
      is_allowed = model.allows(step)
      expect (step, server.is_accepted(model, step)) == (step, is_allowed)
      if is_allowed { model.apply(step) }
      for person in [step.who, step.tester] { server.check_recipe(model, person, step.round) }
      server.check_lists(model, step.who)
    }

    for person in Person.all {
      server.check_lists(model, person)
      for round in 0..model.rounds.size { server.check_recipe(model, person, round) }
    }
  })
}

// Otherwise the test above could pass while trying very little.
test "a few runs reach every kind of step, every refusal and every standing" {
  var outcomes = Set<(Kind, Bool)>(), standings = Set<Standing>(), releases = Set<Bool>()
  var has_kept_date = false, on_earlier_rounds = Set<Kind>(), progress = Set<Progress>()
  var moves_keep_fee = Set<Bool>(), has_failure = false, most_answers = 0
  for seed in 0..8 {
    var model = first_model()
    for step in draw_run(seed) {
      outcomes.add((step.kind, model.allows(step)))
      if step.kind is :take_place { standings.add(model.standing(step.who, step.round)) }
      if step.kind is :free_place
          and step.who == :admin
          and model.find_place(step.tester, step.round) is some(at)
          and model.places[at].stage is :sent_back {
        releases.add(model.allows(step))
      }

      if model.allows(step) and model.latest(step.round) != step.round {
        on_earlier_rounds.add(step.kind)
      }

      if step.kind is :move_place
          and model.allows(step)
          and model.after_move(step.who, step.round) is some((place, _)) {
        moves_keep_fee.add(place.fee != model.rounds[place.round].written.brief.fee)
      }

      if model.allows(step) { model.apply(step) }
      progress.add(model.progress(model.latest(step.round)))
      if model.rounds[step.round].failures.size > 0 { has_failure = true }
      for place in model.places { most_answers = max(most_answers, place.answered.size) }
      if model.places.any(
        it => model.due(it.tester, it.round) != model.rounds[it.round].written.brief.due
      ) {
        has_kept_date = true
      }
    }
  }

  expect has_kept_date and has_failure and most_answers > 1 and moves_keep_fee.size == 2
  expect [Kind.report, :answer, :ask, :accept, :free_place, :pay_one].all(
    it => on_earlier_rounds.has(it)
  )
  expect Progress.all.filter(it => not progress.has(it)) == []
  expect releases.size == 2  // both before and after the time to answer has ended
  expect Kind.all.filter(kind => not outcomes.has((kind, true))) == []
  expect Kind.all.filter(kind => not outcomes.has((kind, false)))
    == [:describe, :half_a_day, :most_of_week, :restart]
  expect Standing.all.filter(standing => not standings.has(standing)) == []
}

// ## Drawing the steps

fn first_model() -> Model {
  Model { rounds: [Round { recipe: 0, written: sample("Risotto"), status: :open }] }
}

// A run begins with three of the four testers describing their kitchens.
fn draw_run(seed: Int) -> List<Step> {
  var rng = random.new(seed), model = first_model(), steps = List<Step>()
  for at in 0..steps_in_a_run {
    var step = draw_step(edit rng, model, "of step {at}")
    if at < 3 { (step.kind, step.who) = (:describe, testers[at]) }
    if model.allows(step) { model.apply(step) }
    steps.push(step)
  }

  steps
}

// Whether this kind of step is a likely next one for the place.
fn is_ready(model: Model, place: Place, kind: Kind) -> Bool {
  is_in_latest = model.latest(place.round) == place.round
  match kind {
    :report => place.stage == :cooking
    :start_round => place.stage == :cooking and is_in_latest
    :move_place => place.stage == :cooking and not is_in_latest
    :ask | :accept => place.stage == :in_review
    :free_place | :answer => place.stage == :sent_back
    :pay | :pay_one => place.stage == :accepted
    :most_of_week => place.hours_to_answer > 0
    :half_a_day => 0 < place.hours_to_answer <= 12
    else => false
  }
}

fn draw_kind(edit rng: random.Rng, model: Model) -> Kind {
  pick(edit rng, Kind.all.flat_map(kind => {
    has_ready_place = model.places.any(place => is_ready(model, place, kind))
    List.filled(if has_ready_place { kind.weight + kind.boost } else { kind.weight }, kind)
  }))
}

// Gives the tester and the round that a step is about. Most steps about a place get one that's
// ready for them, and most about a round get one that could take them, so that runs get far.
fn draw_target(edit rng: random.Rng, model: Model, kind: Kind) -> (Person, RoundIndex) {
  var tester = pick(edit rng, testers), round = rng.below(model.rounds.size)
  if kind is :free_place | :move_place | :start_round | :report | :answer | :ask | :accept | :pay
        | :pay_one
      and not model.places.is_empty()
      and not one_in(edit rng, 8) {
    ready = model.places.filter(place => is_ready(model, place, kind))
    place =
      pick(edit rng, if ready.is_empty() or one_in(edit rng, 4) { model.places } else { ready })
    (tester, round) = (place.tester, place.round)
  }

  open = List.filled_by(model.rounds.size, at => at).filter(at => {
    model.rounds[at].status == :open and not model.is_past_due(model.rounds[at].written.brief)
  })

  if kind is :take_place and not open.is_empty() and not one_in(edit rng, 3) {
    round = pick(edit rng, open)
  }

  if kind is :take_place | :revise | :start_round | :post | :close | :delete
      and not one_in(edit rng, 6) {
    round = model.latest(round)
  }

  (tester, round)
}

// Most steps are by someone who might take them. A report or an answer is always for the sender's
// own place.
fn draw_actor(edit rng: random.Rng, kind: Kind, tester: Person) -> Person {
  if kind is :report | :answer { return tester }
  if one_in(edit rng, 4) { return pick(edit rng, Person.all) }
  if kind.is_for_editors or (kind is :free_place and one_in(edit rng, 2)) { :admin } else { tester }
}

// `label` goes in each text that the step writes, so that no other step's is the same.
fn draw_step(edit rng: random.Rng, model: Model, label: Str) -> Step {
  kind = draw_kind(edit rng, model)
  (tester, round) = draw_target(edit rng, model, kind)
  waiting = model.find_place(tester, round).map(at => copy model.places[at])?.question
  wrong: List<Text?> = [none, "An earlier question"]
  Step {
    kind,
    who: draw_actor(edit rng, kind, tester),
    round,
    tester,
    kitchen: Kitchen {
      stove: pick(edit rng, stoves_in_use),
      experience: pick(edit rng, Experience.all),
    },
    written: draw_manuscript(edit rng, model, label, model.rounds[round].written),
    words: "Words {label}",
    answer: "Answer {label}",
    written_for: if one_in(edit rng, 4) { pick(edit rng, wrong) } else { waiting },
    outcome: pick(edit rng, [Outcome.worked, :worked, :needed_changes, :failed]),
  }
}

// Its text is often `current`'s, since an edit can't change that once it's claimed.
fn draw_manuscript(
  edit rng: random.Rng,
  model: Model,
  label: Str,
  current: Manuscript,
) -> Manuscript {
  var written = copy current
  written.brief.title = "Title {label}"
  if one_in(edit rng, 3) { written.method = "Method {label}" }
  if one_in(edit rng, 8) { written.brief.ingredients = "Food {label}" }
  if one_in(edit rng, 8) { written.brief.minutes += 5 }

  written.brief.needs = draw_needs(edit rng)
  written.brief.fee = lowest_fee + Usd.units(rng.below(150))
  (today, days_ahead) = (model.hour / 24, pick(edit rng, [-1, 0, 1, 8]))
  written.brief.due = march(1).plus_days(max(0, today + days_ahead)) else panic("a run is short")
  written
}

fn draw_needs(edit rng: random.Rng) -> Needs {
  // Otherwise few rounds would get all their reports.
  if one_in(edit rng, 3) {
    return Needs { places: 1, stoves: [], wants_beginner: false }
  }

  stoves = List.filled_by(rng.below(4), _ => pick(edit rng, stoves_in_use))
  Needs { places: pick(edit rng, [1, 2, 3, 4]), stoves, wants_beginner: one_in(edit rng, 2) }
}

fn one_in(edit rng: random.Rng, chances: Int) -> Bool { rng.below(chances) == 0 }

fn pick<T: Copy + Owned>(edit rng: random.Rng, choices: [T]) -> T {
  choices[rng.below(choices.size)]
}

// ## Taking them on the server

// The first two are by Person, and the last is by RoundIndex.
data Running { clients: List<TestClient>, user_ids: List<Text>, recipe_ids: List<Text> }

fn Running.set_up() -> Running {
  admin = signed_in("admin")
  everyone = testers.map(person => invited(person.name)) + [(copy admin, id_of(admin, "admin"))]
  Running {
    clients: everyone.map(it => it.0),
    user_ids: everyone.map(it => it.1),
    recipe_ids: [posted("Risotto")],
  }
}

fn Running.is_accepted(edit self, model: Model, step: Step) -> Bool {
  @take_step(model, step) catch refusal {
    expect refusal.kind is :invalid | :forbidden | :not_found  // and not a broken rule or a panic
    return false
  }

  true
}

fn Running.take_step(edit self, model: Model, step: Step) {
  (client, id) = (copy @clients[Int(step.who)], copy @recipe_ids[step.round])
  (round, tester_id) = (model.rounds[step.round], copy @user_ids[Int(step.tester)])
  listing = Seen.of(Listing {
    id,
    round: round.number,
    brief: round.written.brief,
    status: round.status else :open,
  })

  match step.kind {
    :describe => set_kitchen(client, step.kitchen.stove, step.kitchen.experience)
    :take_place => client.send(Server.claims.take_place(listing))
    :free_place => client.send(Server.claims.free_place(Seen.of(@assignment(step, round.number))))
    :move_place => client.send(Server.moves.move_place(Seen.of(@move(model, step))))
    :report => {
      findings = Findings { outcome: step.outcome, minutes: 60, notes: step.words }
      _ = client.send(
        Server.reports.send(
          id,
          round.number,
          Edit.of(@assignment(step, round.number).findings, some(findings)),
        )
      )
    }
    :answer => {
      findings = Findings { outcome: step.outcome, minutes: 60, notes: step.words }
      assignment = Assignment {
        ..@assignment(step, round.number),
        question: step.written_for.map(words => unanswered(words)),
      }

      _ = client.send(answering(assignment, step.answer, findings))
    }
    :draft | :publish => {
      @recipe_ids.push(client.send(Server.recipes.add(step.written, step.kind == :draft)))
    }
    :revise =>
      _ = client.send(Server.recipes.revise(id, round.number, Edit.of(round.written, step.written)))
    :start_round => {
      _ = client.send(
        Server.recipes.start_round(id, round.number, Edit.of(round.written, step.written))
      )
      @recipe_ids.push(id)
    }
    :post => client.send(Server.recipes.post(listing))
    :close => client.send(Server.recipes.close(listing))
    :delete => client.send(Server.recipes.delete(listing))
    :ask =>
      client.send(Server.reports.send_back(Seen.of(@assignment(step, round.number)), step.words))
    :accept => client.send(Server.reports.accept(Seen.of(@assignment(step, round.number))))
    :pay => client.send(Server.payments.settle(Seen.of(@debt(tester_id))))
    :pay_one => {
      assignment = @assignment(step, round.number)
      fee = OwedFee {
        recipe_id: id,
        round: round.number,
        title: assignment.title,
        amount: assignment.fee,
      }

      client.send(Server.payments.settle(Seen.of(Debt { tester_id, fees: [fee] })))
    }
    :swap_role => {
      client.send(
        Server.people.set_role(
          tester_id,
          if model.editors.has(step.tester) { :tester } else { :editor },
        )
      )
    }
    :half_a_day => move_clock(12h)
    :most_of_week => {
      move_clock(156h)
      @clients = Person.all.map(person => signed_in(person.name))  // A run can outlast a session.
    }
    :restart => restart()
  }
}

// This makes one up if the tester has no such place, as anyone's browser could.
fn Running.assignment(self, step: Step, number: Int) -> Assignment {
  (recipe_id, tester_id) = (@recipe_ids[step.round], @user_ids[Int(step.tester)])
  own = places_of(@clients[Int(step.tester)])
  own.first_where(assignment => assignment.recipe_id == recipe_id and assignment.round == number)
    else Assignment { ..made_up(recipe_id, tester_id), round: number }
}

// This asks for the right terms, whether or not the move is offered.
fn Running.move(self, model: Model, step: Step) -> Move {
  (assignment, latest) =
    (@assignment(step, model.rounds[step.round].number), model.rounds[model.latest(step.round)])
  brief = latest.written.brief
  Move {
    tester_id: assignment.tester_id,
    recipe_id: assignment.recipe_id,
    from: assignment.round,
    to: latest.number,
    fee: max(assignment.fee, brief.fee),
    due: max(assignment.due, brief.due),
    ingredients: brief.ingredients,
    minutes: brief.minutes,
  }
}

fn Running.debt(self, tester_id: Str) -> Debt {
  debts(@clients[Int(Person.admin)]).first_where(debt => debt.tester_id == tester_id)
    else Debt { tester_id, fees: [] }
}

// ## Comparing what people are shown

fn Running.check_recipe(self, model: Model, person: Person, round: RoundIndex) {
  (client, id, is_editor) = (@clients[Int(person)], @recipe_ids[round], model.editors.has(person))
  status = model.rounds[round].status
  if status is none or (status == :draft and not is_editor) {
    expect client.send(Server.board.recipe_page(id, none)) fails e and e.kind is :not_found
    return
  }

  recipe = client.send(Server.board.recipe_page(id, model.rounds[round].number))
  latest = model.latest(round)
  check_posting(model, person, latest, recipe.latest)
  expect (recipe.content is :for_editor(_)) == is_editor
  match recipe.content {
    :for_editor(pages) => {
      expect pages.size == model.recipe_rounds(round).size
      for i, at in model.recipe_rounds(round) { @check_round(model, person, at, pages[i]) }
    }
    :for_tester(page, offered) => {
      @check_round(model, person, model.shown(person, round), page)
      expect offered.map(it => (it.from, it.to, Usd(it.fee), it.due))
        == model.recipe_rounds(round).filter_map(at => {
          (place, due) = try model.after_move(person, at)
          (model.rounds[at].number, model.rounds[place.round].number, place.fee, due)
        })
    }
  }

  shown = client.send(Server.claims.on_recipe(id))
  for card in shown {
    (assignment, place) = (card.assignment, @as_place(card))
    expect card.may_review == (is_editor and place.tester != person)
    expect card.name.has_rounds() == (model.recipe_rounds(round).size > 1)
    if assignment.question is some(question) {
      expect question.state
        == (if place.stage == :sent_back { :awaits_answer } else { :report_accepted })
    }

    expect (card.name.title, card.name.round) == (assignment.title, assignment.round)
    expect assignment.title == model.rounds[latest].written.brief.title
    expect assignment.stated_minutes == model.rounds[place.round].written.brief.minutes
    expect (assignment.due, assignment.is_overdue)
      == (model.due(place.tester, place.round), model.is_overdue(place))
  }

  expect in_order(shown.map(card => @as_place(card)))
    == in_order(model.recipe_places(round).filter(it => is_editor or it.tester == person))
}

fn check_posting(model: Model, person: Person, round: RoundIndex, posting: Posting) {
  Round { number, written, status, .. } = model.rounds[round]
  own = model.find_place(person, round).map(at => copy model.places[at])
  expect posting.listing.brief == written.brief and posting.listing.status == status
  expect posting.listing.round == number
  expect posting.standing == model.standing(person, round)
  expect posting.cooks == model.cooks(round).sorted_by(it => (Int(it.stove), Int(it.experience)))
  expect posting.fee == (own?.fee else written.brief.fee)
  expect posting.due == model.due(person, round)
}

fn Running.check_round(self, model: Model, person: Person, round: RoundIndex, page: RoundPage) {
  check_posting(model, person, round, page.posting)
  written = model.rounds[round].written
  own = model.find_place(person, round).map(at => copy model.places[at])
  expect page.own.map(card => @as_place(card)) == own
  expect page.failures.map(it => (it.outcome, it.kitchen))
    == model.rounds[round].failures.filter(_ => model.editors.has(person))
  is_entitled = model.editors.has(person) or own is not none
  expect page.method == (if is_entitled { some(Text(written.method)) } else { none })
}

fn Running.check_lists(self, model: Model, person: Person) {
  client = @clients[Int(person)]
  on_board =
    model.rounds.filter(it => it.status == :open and not model.is_past_due(it.written.brief))
  expect client.send(Server.board.postings()).map(posting => posting.listing.brief)
    == on_board.sorted_by(it => (it.written.brief.due, it.recipe)).map(it => it.written.brief)
  expect in_order(client.send(Server.claims.mine()).map(card => @as_place(card)))
    == in_order(model.places.filter(place => place.tester == person))
  if not model.editors.has(person) { return }

  rows = client.send(Server.desk.overviews())
  expect rows.size == model.rounds.count(it => it.number == 1 and it.status is not none)
  for row in rows {
    round = @recipe_ids.find_last_where(id => id == row.id) else panic("there are no other recipes")
    places = model.recipe_places(round)
    expect (row.progress, row.due) == (model.progress(round), model.rounds[round].written.brief.due)
    expect row.cooks.size == model.cooks(round).size
    expect row.accepted == places.count(it => it.round == round and it.stage is :accepted | :paid)
    expect row.overdue == places.count(place => model.is_overdue(place))
    expect row.fees == places.sum(place => place.fee)
  }

  expect in_order(client.send(Server.reports.unread()).map(card => @as_place(card)))
    == in_order(model.places.filter(place => place.stage == :in_review))
  owed = client.send(Server.payments.owed())
  expect owed.flat_map(payee => payee.owed.map(it => "{payee.name} {it.fee.amount}")).sorted()
    == fees_at(model, :accepted)
  expect client.send(Server.payments.paid()).map(fee => "{fee.tester} {fee.amount}").sorted()
    == fees_at(model, :paid)
}

fn Running.as_place(self, card: Card) -> Place {
  Card { assignment, answered, .. } = card
  rounds =
    List.filled_by(@recipe_ids.size, at => at).filter(at => @recipe_ids[at] == assignment.recipe_id)
  Place {
    tester: Person.all[@user_ids.find(assignment.tester_id) else panic("nobody else has joined")],
    round: rounds[assignment.round - 1],
    kitchen: assignment.kitchen,
    fee: assignment.fee,
    stage: assignment.stage,
    notes: assignment.findings?.notes,
    outcome: assignment.findings?.outcome,
    question: assignment.question?.words,
    answered: answered.map(it => (Text(it.question), Text(it.answer))),
    hours_to_answer: assignment.kept_until.map(
      end => (end.ms() - checkpoint().at).ceil_div(3_600_000)
    ) else 0,
  }
}

fn in_order(places: [Place]) -> List<Place> { places.sorted_by(it => (it.round, Int(it.tester))) }

fn fees_at(model: Model, stage: Stage) -> List<Text> {
  model.places.filter(it => it.stage == stage).map(it => "{it.tester.name} {it.fee}").sorted()
}

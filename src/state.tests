// These tests break each rule in `State.rules` on purpose. The mutations never do, so nothing else
// would notice if a rule were weakened or removed.
import time
import ../share/kitchen { Stove }
import ./helpers/samples { march, sample }
import ./report { Exchange, Findings, Notes, Outcome, Review }
import ./round { Brief, Claim, Status }

const editor = Role.editor.rank()
const gas = Kitchen { stove: :gas, experience: :expert }
const gas_claim = Claim { kitchen: gas, fee: 40, claimed_at: Moment.epoch(), due: march(15) }

// Ann and Bo cook on gas. Ann has a place on the risotto, and the pie is closed.
fn sample_state() -> State {
  var current = State {}
  for id in ["ann", "bo"] { current.profiles.put(id, Profile { kitchen: gas }) }
  current.rounds.put(("risotto", 1), Round { brief: sample("Risotto").brief, status: :open })
  current.rounds.put(("pie", 1), Round { brief: sample("Pie").brief, status: :closed })
  for id in ["risotto", "pie"] { current.methods.put((id, 1), method_of(id)) }
  force_claim(edit current, "ann", gas_claim)
  current
}

fn method_of(id: Str, text: Lines = "Stir.") -> Private<Lines> { Private(id, text) }

fn force_claim(edit current: State, tester_id: Str, claimed: Claim, recipe_id: Str = "risotto") {
  saved = current.rounds.get((recipe_id, 1)) else panic("it's in the sample")
  var claims = copy saved.claims
  claims[tester_id] = claimed
  current.rounds.put((recipe_id, 1), Round { ..saved, claims })
}

// Returns whether the rules let `user_id` make this edit to the sample.
fn is_allowed(
  user_id: Str,
  role: Int = 0,
  now: Moment = Moment.epoch(),
  before: State = sample_state(),
  make_edit: fn(edit State),
) -> Bool {
  var after = copy before, tx = saved_state.fake_tx(user_id, now, role)
  make_edit(edit after)
  saved_state.run_rules(before, after, edit tx)
  tx.broken_rule is none  // It's an Error, whose text() is the rule's message, or else its name.
}

test "only an editor can set someone else's name" {
  expect is_allowed("ann", current => current.names.put("ann", "Ann"))
  expect not is_allowed("bo", current => current.names.put("ann", "Ann"))
  expect is_allowed("bo", editor, current => current.names.put("ann", "Ann"))
}

test "nobody describes someone else's kitchen" {
  moved = Profile { kitchen: Kitchen { ..gas, stove: :wood } }
  expect is_allowed("ann", current => current.profiles.put("ann", moved))
  expect not is_allowed("bo", each(0, editor), current => current.profiles.put("ann", moved))
}

test "only an editor changes a recipe" {
  (role, soup) = (each(0, editor), Round { brief: sample("Soup").brief, status: :open })
  expect (role == editor) == is_allowed("bo", role, current => {
    current.rounds.put(("soup", 1), soup)
    current.methods.put(("soup", 1), method_of("soup"))
  })

  expect is_allowed("bo", role, current => current.rounds.put(("pie", 1), soup)) == (role == editor)
  method = method_of("pie", "Bake.")
  expect is_allowed("bo", role, current => current.methods.put(("pie", 1), method))
    == (role == editor)
}

test "every round has its own method, which is deleted with it" {
  soup = Round { brief: sample("Soup").brief, status: :open }
  expect not is_allowed("bo", editor, current => current.rounds.put(("soup", 1), soup))
  expect not is_allowed(
    "bo",
    editor,
    current => current.methods.put(("pie", 1), method_of("risotto")),
  )
  expect not is_allowed("bo", editor, current => current.methods.remove(("pie", 1)))
  expect not is_allowed("bo", editor, current => current.rounds.remove(("pie", 1)))
}

test "a tester claims an open recipe for themselves, with their own kitchen and the posted terms" {
  expect is_allowed("bo", current => force_claim(edit current, "bo", gas_claim))
  expect not is_allowed(
    "ann",
    each(0, editor),
    current => force_claim(edit current, "bo", gas_claim),
  )
  expect not is_allowed("bo", current => force_claim(edit current, "bo", gas_claim, "pie"))
  expect not is_allowed("bo", editor, current => force_claim(edit current, "bo", gas_claim))

  april = time.parse("2027-04-01T00:00:00Z") else panic("that's a time")
  expect not is_allowed("bo", 0, april, current => force_claim(edit current, "bo", gas_claim))

  wood = Kitchen { ..gas, stove: :wood }
  forged = each(
    Claim { ..gas_claim, fee: 41 },
    Claim { ..gas_claim, kitchen: wood },
    Claim { ..gas_claim, due: march(16) },
    Claim { ..gas_claim, due: none },
  )
  expect not is_allowed("bo", current => force_claim(edit current, "bo", forged))
}

test "a claim is never altered" {
  beginner = Kitchen { ..gas, experience: :beginner }
  altered = each(
    Claim { ..gas_claim, fee: 39 },
    Claim { ..gas_claim, kitchen: beginner },
    Claim { ..gas_claim, due: march(14) },
  )
  expect not is_allowed(
    "ann",
    each(0, editor),
    current => force_claim(edit current, "ann", altered),
  )
}

test "only its tester or an editor frees a place" {
  unclaimed = Round { brief: sample("Risotto").brief, status: :open }
  expect is_allowed("ann", current => current.rounds.put(("risotto", 1), unclaimed))
  expect is_allowed("bo", editor, current => current.rounds.put(("risotto", 1), unclaimed))
  expect not is_allowed("bo", current => current.rounds.put(("risotto", 1), unclaimed))
}

test "editing, closing, reopening or deleting a recipe never costs a tester their place" {
  (from, to) = each((Status.open, Status.open), (:open, :closed), (:closed, :open))
  var before = sample_state()
  _ = before.rounds.update(("risotto", 1), saved => { saved.status = from })

  keeps_ann = each(false, true)
  brief = sample(if from == to { "Pea risotto" } else { "Risotto" }).brief
  expect keeps_ann == is_allowed("bo", editor, before: before, current => {
    current.rounds.put(("risotto", 1), Round { brief, status: to })
    if keeps_ann { force_claim(edit current, "ann", gas_claim) }
  })
}

test "nor does a new method cost a tester their place" {
  expect not is_allowed("bo", editor, current => {
    current.methods.put(("risotto", 1), method_of("risotto", "Simmer."))
    current.rounds.put(("risotto", 1), Round { brief: sample("Risotto").brief, status: :open })
  })
}

test "a tester's ingredients, method and stated time never change" {
  (id, part) = (each("pie", "risotto"), each("ingredients", "method", "minutes", "summary"))
  expect (id == "pie" or part == "summary") == is_allowed("bo", editor, current => {
    current.methods.put((id, 1), method_of(id, if part == "method" { "Simmer." } else { "Stir." }))
    _ = current.rounds.update((id, 1), saved => {
      if part == "ingredients" { saved.brief.ingredients = "Barley" }
      if part == "minutes" { saved.brief.minutes = 5 }
      if part == "summary" { saved.brief.summary = "Watch the salt." }
    })
  })
}

test "only a recipe with no claims is deleted" {
  id = each("pie", "risotto")
  expect (id == "pie") == is_allowed("bo", editor, current => {
    current.rounds.remove((id, 1))
    current.methods.remove((id, 1))
  })
}

test "a posted recipe never becomes a draft" {
  (id, status) = (each("pie", "risotto"), each(Status.draft, :open, :closed))
  expect (status != :draft) == is_allowed("bo", editor, current => {
    _ = current.rounds.update((id, 1), saved => { saved.status = status })
  })
}

// ## Rounds

fn add_round(edit current: State, key: RoundKey, status: Status = :open) {
  current.rounds.put(key, Round { brief: sample("Baked").brief, status })
  current.methods.put(key, method_of(key.0, "Bake."))
}

fn set_status(edit current: State, key: RoundKey, status: Status) {
  _ = current.rounds.update(key, saved => { saved.status = status })
}

// The pie has reached round 2, and nobody has a place in either.
fn retested_pie() -> State {
  var current = sample_state()
  set_status(edit current, ("pie", 1), :superseded)
  add_round(edit current, ("pie", 2))
  current
}

test "a new round follows one that has a claim, and opens with every place free" {
  (id, status, role) = (each("risotto", "pie"), each(Status.open, :closed, :draft), each(editor, 0))
  expect (id == "risotto" and status == :open and role == editor)
    == is_allowed("bo", role, current => {
      set_status(edit current, (id, 1), :superseded)
      add_round(edit current, (id, 2), status)
    })
}

test "a recipe's rounds count from 1, and all but the last are superseded" {
  (status, number) = (each(Status.superseded, :open, :closed), each(0, 2, 3))
  expect (status == :superseded and number == 2) == is_allowed("bo", editor, current => {
    set_status(edit current, ("risotto", 1), status)
    add_round(edit current, ("risotto", number))
  })
}

test "a recipe's rounds are only deleted together" {
  numbers: List<Int> = each([1, 2], [1], [2])
  expect (numbers.size == 2) == is_allowed("bo", editor, before: retested_pie(), current => {
    for number in numbers {
      current.rounds.remove(("pie", number))
      current.methods.remove(("pie", number))
    }
  })
}

test "an earlier round keeps its terms and its text, and never opens again" {
  key = ("pie", each(1, 2))
  expect (key.1 == 2) == is_allowed("bo", editor, before: retested_pie(), current => {
    _ = current.rounds.update(key, saved => { saved.brief.due = march(2) })
  })

  expect (key.1 == 2) == is_allowed("bo", editor, before: retested_pie(), current => {
    current.methods.put(key, method_of("pie", "Boil."))
  })

  expect not is_allowed("bo", editor, before: retested_pie(), current => {
    set_status(edit current, ("pie", 1), :open)
    current.rounds.remove(("pie", 2))
    current.methods.remove(("pie", 2))
  })

  expect not is_allowed(
    "bo",
    before: retested_pie(),
    current => force_claim(edit current, "bo", gas_claim, "pie"),
  )
}

test "starting a round doesn't free a place, or move the date of the one before" {
  slip = each("", "place", "date")
  expect (slip == "") == is_allowed("bo", editor, current => {
    _ = current.rounds.update(("risotto", 1), saved => {
      saved.status = :superseded
      if slip == "place" { saved = saved.without_claim("ann") }
      if slip == "date" { saved.brief.due = march(2) }
    })

    add_round(edit current, ("risotto", 2))
  })
}

// Ann's place is in round 1 of the risotto, at $40 and for March 15, and round 2 has these terms.
fn retested_risotto(fee: Fee, day: Int) -> State {
  var current = sample_state()
  set_status(edit current, ("risotto", 1), :superseded)
  add_round(edit current, ("risotto", 2))
  _ = current.rounds.update(("risotto", 2), saved => {
    (saved.brief.fee, saved.brief.due) = (fee, march(day))
  })

  current
}

fn force_move(edit current: State, made: Claim, to: RoundKey = ("risotto", 2)) {
  _ = current.rounds.update(("risotto", 1), saved => { saved = saved.without_claim("ann") })
  current.reports.remove(anns)
  _ = current.rounds.update(to, saved => { saved.claims["ann"] = made })
}

test "a moved place keeps its kitchen, and has the higher fee and the later date" {
  (posted_fee, posted_day) = (Fee(each(30, 50)), each(10, 20))
  var before = retested_risotto(posted_fee, posted_day)
  before.profiles.put("ann", Profile { kitchen: Kitchen { ..gas, stove: :wood } })

  (fee, day, stove) = (Fee(each(30, 40, 50)), each(10, 15, 20), each(Stove.gas, :coil))
  made = Claim { ..gas_claim, kitchen: Kitchen { ..gas, stove }, fee, due: march(day) }
  expect is_allowed("ann", before: before, current => force_move(edit current, made))
    == (stove == :gas and fee == max(posted_fee, 40) and day == max(posted_day, 15))
}

test "only its tester moves a place, whole, to an open round of its recipe, before any report" {
  slip = each("", "another", "editor", "half", "closed", "recipe", "report")
  var before = retested_risotto(30, 10)
  if slip == "closed" { set_status(edit before, ("risotto", 2), :closed) }
  if slip == "report" { before.reports.put(anns, questioned(:sent_back)) }
  set_status(edit before, ("pie", 1), :superseded)
  add_round(edit before, ("pie", 2))
  _ = before.rounds.update(("pie", 2), saved => { saved.brief.fee = 30 })

  (user_id, role) =
    (if slip == "another" { "bo" } else { "ann" }, if slip == "editor" { editor } else { 0 })
  expect (slip == "") == is_allowed(user_id, role, before: before, current => {
    force_move(edit current, gas_claim, (if slip == "recipe" { "pie" } else { "risotto" }, 2))
    if slip == "half" { force_claim(edit current, "ann", gas_claim) }
  })
}

// ## Reports

const anns: ClaimKey = ("ann", "risotto", 1)

fn anns_report(review: Review, minutes: Int = 60) -> Report {
  findings = Private("ann", Findings { outcome: :worked, minutes, notes: "Good." })
  Report { review, sent_at: Moment.epoch(), findings, question: none, asked_at: none }
}

// The same, once an editor has asked about it.
fn questioned(review: Review, minutes: Int = 60, question: Notes = "Which pan?") -> Report {
  Report {
    ..anns_report(review, minutes),
    question: Private("ann", question),
    asked_at: Moment.epoch(),
  }
}

fn exchange(question: Notes, answer: Notes, owner: Str = "ann") -> Private<Exchange> {
  Private(owner, Exchange { question, answer })
}

// The same, once she has answered.
fn answered(minutes: Int = 60) -> Report {
  Report {
    ..questioned(:waiting, minutes),
    question: none,
    answered: [exchange("Which pan?", "A thin one.")],
  }
}

fn with_report(saved: Report?) -> State {
  var current = sample_state()
  if saved is some(row) { current.reports.put(anns, row) }
  current
}

fn may_change_report(user_id: Str, role: Int, old_row: Report?, new_row: Report?) -> Bool {
  is_allowed(user_id, role, before: with_report(old_row), current => {
    if new_row is some(row) { current.reports.put(anns, row) } else { current.reports.remove(anns) }
  })
}

fn may_free_with_report(user_id: Str, role: Int, was: Report, after: Duration = 168h) -> Bool {
  is_allowed(user_id, role, Moment.epoch() + after, before: with_report(was), current => {
    current.reports.remove(anns)
    current.rounds.put(("risotto", 1), Round { brief: sample("Risotto").brief, status: :open })
  })
}

test "only its tester writes a report" {
  expect may_change_report("ann", 0, none, anns_report(:waiting, 5))
  expect may_change_report("ann", 0, questioned(:sent_back), answered(5))
  expect not may_change_report(
    "bo",
    editor,
    each(none, anns_report(:waiting)),
    anns_report(:waiting, 5),
  )
}

test "only its tester puts a report back in the queue, even with the same words" {
  (asked, resent) = (questioned(:sent_back), answered(each(60, 5)))
  expect may_change_report("ann", each(0, editor), asked, resent)
  expect not may_change_report("bo", each(0, editor), asked, resent)
}

test "a report is only sent again after it's been sent back" {
  sent = anns_report(:waiting)
  again = each(anns_report(:waiting, 5), Report { ..sent, sent_at: sent.sent_at + 1h })
  expect not may_change_report("ann", 0, sent, again)
}

test "only an editor reviews a report, and never their own" {
  (sent, reviewed) = (anns_report(:waiting), each(anns_report(:accepted), questioned(:sent_back)))
  expect may_change_report("bo", editor, sent, reviewed)
  expect not may_change_report("bo", 0, sent, reviewed)
  expect not may_change_report("ann", each(0, editor), sent, reviewed)
}

test "a report is sent back with a question, and only its answer takes that away" {
  wordless = Report { ..questioned(:sent_back), question: none }
  expect not may_change_report("bo", editor, anns_report(:waiting), wordless)

  replaced = questioned(:sent_back, question: "Why?")
  expect may_change_report("bo", editor, questioned(:sent_back), replaced)
  expect not may_change_report("ann", 0, replaced, Report {
    ..answered(),
    question: replaced.question,
    answered: [exchange("Why?", "So.")],
  })

  asked = questioned(each(:waiting, :sent_back))
  expect may_change_report("bo", editor, asked, questioned(:accepted))
  altered = each(
    Report { ..questioned(:accepted), question: none },
    questioned(:accepted, question: "Why?"),
  )
  expect not may_change_report("bo", editor, asked, altered)
}

test "each answer is saved with its question, and they stay in order until the place is freed" {
  (salt, pan) = (exchange("Salt?", "Yes."), exchange("Which pan?", "A thin one."))
  asked = Report { ..questioned(:sent_back), answered: [salt] }
  left: List<Private<Exchange>> = each(
    [salt, pan],
    [salt],
    [],
    [pan],
    [pan, salt],
    [salt, pan, pan],
    [exchange("Salt?", "No."), pan],
    [salt, exchange("Which pot?", "A thin one.")],
    [salt, exchange("Which pan?", "A thin one.", owner: "bo")],
  )
  expect may_change_report("ann", 0, asked, Report { ..answered(), answered: left })
    == (left == [salt, pan])
  for reviewed in [questioned(:accepted), questioned(:sent_back, question: "Why?")] {
    expect may_change_report("bo", editor, asked, Report { ..reviewed, answered: left })
      == (left == [salt])
  }

  expect may_change_report("ann", 0, none, Report { ..anns_report(:waiting), answered: left })
    == left.is_empty()
}

test "a question that was answered in the report's own words is kept with those" {
  kept = exchange("Which pan?", "Good.")
  left: List<Private<Exchange>> = each([kept], [], [exchange("Which pan?", "Bad.")])
  again = Report { ..questioned(:sent_back, question: "Why?"), answered: left }
  expect may_change_report("bo", editor, questioned(:waiting), again) == (left == [kept])
}

test "a question is saved with the time that it was asked, which nothing else changes" {
  asked_at: Moment? = each(none, some(Moment.epoch() - 1ms), some(Moment.epoch() + 1ms))
  (user_id, role, next) = each(
    ("bo", editor, questioned(:sent_back)),
    ("bo", editor, questioned(:accepted)),
    ("ann", 0, answered()),
  )
  expect may_change_report(user_id, role, questioned(:sent_back), next)
  expect not may_change_report(user_id, role, questioned(:sent_back), Report { ..next, asked_at })
}

test "for seven days from the latest question, only its tester removes a report" {
  (asked, after) = (questioned(:sent_back), each(0s, 168h - 1ms, 168h))
  expect may_free_with_report("bo", editor, asked, after) == (after == 168h)
  expect may_free_with_report("ann", each(0, editor), asked, after)
  expect may_free_with_report("bo", editor, Report { ..asked, asked_at: none }, after)
}

test "a waiting report isn't removed, and an accepted one never changes" {
  expect not may_free_with_report("bo", editor, anns_report(each(:waiting, :accepted)))
  expect not may_change_report("bo", editor, anns_report(each(:waiting, :accepted)), none)
  expect not may_change_report("bo", editor, anns_report(:accepted), anns_report(:sent_back))
}

test "a report is only removed when its place is freed" {
  ((user_id, role), asked) = (each(("ann", 0), ("bo", 0), ("eve", editor)), questioned(:sent_back))
  expect not may_change_report(user_id, role, Report { ..asked, asked_at: none }, none)
  expect may_free_with_report(user_id, role, asked) == (user_id != "bo")
}

test "a report, its questions and its answers belong to its tester" {
  sent = anns_report(:waiting)
  findings = Private("bo", Findings { outcome: :worked, minutes: 60, notes: "Good." })
  expect not may_change_report("ann", 0, none, Report { ..sent, findings })

  question: Private<Notes> = Private("bo", "Which pan?")
  expect not may_change_report("bo", editor, sent, Report { ..questioned(:sent_back), question })
}

test "whoever has a report has its place" {
  sent = anns_report(:waiting)
  expect not is_allowed("ann", current => current.reports.put(("ann", "pie", 1), sent))
  expect not is_allowed(
    "bo",
    editor,
    before: with_report(sent),
    current => current.rounds.remove(("risotto", 1)),
  )

  expect not is_allowed("bo", editor, before: with_report(sent), current => {
    current.rounds.put(("risotto", 1), Round { brief: sample("Risotto").brief, status: :open })
  })
}

// ## Failures

const anns_failure = Failure { outcome: :failed, kitchen: gas }

test "a round remembers each freed place whose report didn't say that it worked" {
  outcome = each(Outcome.worked, :needed_changes, :failed)
  findings = Private("ann", Findings { outcome, minutes: 60, notes: "Hm." })
  var before = with_report(Report { ..questioned(:sent_back), findings })
  before.failures.put(("risotto", 1), [anns_failure])

  wood = Kitchen { ..gas, stove: :wood }
  added: List<Failure> = each([], [anns_failure], [Failure { outcome, kitchen: wood }])
  is_right = outcome == :worked or added == [Failure { outcome, kitchen: gas }]
  expect is_right == is_allowed("ann", before: before, current => {
    current.reports.remove(anns)
    current.rounds.put(("risotto", 1), Round { brief: sample("Risotto").brief, status: :open })
    current.failures.put(("risotto", 1), [anns_failure] + added)
  })
}

test "a round keeps its failures for just as long as it has the text that failed" {
  var before = sample_state()
  before.failures.put(("pie", 1), [anns_failure])
  part = each("nothing", "fee", "ingredients", "minutes", "method", "everything")
  left: List<Failure> = each([], [anns_failure], [Failure { ..anns_failure, outcome: :worked }])
  right: List<Failure> = if part is "nothing" | "fee" { [anns_failure] } else { [] }
  expect (left == right) == is_allowed("bo", editor, before: before, current => {
    current.failures.put(("pie", 1), left)
    if part == "method" { current.methods.put(("pie", 1), method_of("pie", "Bake.")) }
    _ = current.rounds.update(("pie", 1), saved => {
      if part == "fee" { saved.brief.fee = 5 }
      if part == "ingredients" { saved.brief.ingredients = "Barley" }
      if part == "minutes" { saved.brief.minutes = 5 }
    })

    if part == "everything" {
      current.rounds.remove(("pie", 1))
      current.methods.remove(("pie", 1))
    }
  })
}

// ## Payments

const anns_fee = Payment { amount: 40, paid_at: Moment.epoch(), editor_id: "bo" }

fn may_pay(user_id: Str, role: Int, review: Review, payment: Payment = anns_fee) -> Bool {
  before = with_report(anns_report(review))
  is_allowed(user_id, role, before: before, current => current.payments.put(anns, payment))
}

test "an editor records someone else's fee, for an accepted report, at the amount that was claimed" {
  expect may_pay("bo", editor, :accepted)
  expect not may_pay("bo", 0, :accepted) and not may_pay("ann", editor, :accepted)
  expect not may_pay("bo", editor, each(:waiting, :sent_back))
  expect not may_pay("bo", editor, :accepted, Payment { ..anns_fee, amount: each(39, 41) })
}

test "a fee is recorded once, and for good" {
  var paid = with_report(anns_report(:accepted))
  paid.payments.put(anns, anns_fee)
  again = Payment { ..anns_fee, editor_id: "cy" }
  expect not is_allowed("cy", editor, before: paid, current => current.payments.put(anns, again))
  expect not is_allowed("cy", editor, before: paid, current => current.payments.remove(anns))
}

// ## Rows that another build saved

// The proofs assume `State.is_valid` of whatever passes this check, which isn't itself proved.
test "a start takes just those rows that have their places, methods and owners" {
  var saved = State {}
  (has_recipe, claimant) = (each(false, true), each("ann", "bo"))
  if has_recipe {
    saved.rounds.put(("risotto", 1), Round { brief: sample("Risotto").brief, status: :open })
    force_claim(edit saved, claimant, gas_claim)
  }

  // Each of these is the part's owner, or is empty if there's no such part.
  (method, words, question, answer) = (
    each("", "risotto", "pie"),
    each("", "ann", "bo"),
    each("", "ann", "bo"),
    each("", "ann", "bo"),
  )
  if method != "" { saved.methods.put(("risotto", 1), method_of(method)) }
  if words != "" {
    var sent = anns_report(:waiting)
    sent.findings = Private(words, Findings { outcome: :worked, minutes: 60, notes: "Good." })
    if question != "" { sent.question = Private(question, "Which pan?") }
    if answer != "" { sent.answered = [exchange("Salt?", "Yes.", owner: answer)] }
    saved.reports.put(anns, sent)
  }

  // A start runs the tests in `State.invariants` as if every row were new.
  starts = rules.reports_have_claims(State {}, saved)
    and rules.testers_own_their_reports(State {}, saved)
    and rules.rounds_have_their_methods(State {}, saved)
    and rules.rounds_are_in_sequence(State {}, saved)
  is_method_right = method == (if has_recipe { "risotto" } else { "" })
  is_report_right = words == ""
    or (has_recipe and claimant == "ann" and words == "ann" and question != "bo" and answer != "bo")
  expect starts == (is_method_right and is_report_right)
}

test "a start takes just those rounds that count from 1, with all but the last superseded" {
  var saved = State {}, found = ""
  for number in 0..=3 {
    status: Status? = each(none, some(Status.open), some(Status.superseded))
    if status is some(it) {
      add_round(edit saved, ("pie", number), it)
      found.add("{number}{if it == :open { "" } else { ">" }}")
    }
  }

  expect rules.rounds_are_in_sequence(State {}, saved) == ["", "1", "1>2", "1>2>3"].has(found)
}

test "a claim with no date follows its round's, and a question with no time gives no days" {
  undated = Claim { ..gas_claim, due: none }
  brief = Brief { ..sample("Risotto").brief, due: march(each(10, 20)) }
  expect undated.report_by(brief.due) == brief.due
  expect Report { ..questioned(:sent_back), asked_at: none }.kept_until(Moment.epoch()) is none
}

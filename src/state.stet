// What the server saves, and the rules that it follows. Rows are held in memory, and each change is
// synced to a log on disk before the reply is sent.
import time
import server/members
import server/private_rows { Private }
import server/saved_state
import server/store
import ../share/kitchen { Kitchen }
import ./report { Failure, Report }
import ./roles { Role }
import ./round { Fee, Lines, Round, RoundKey }
import ./rules

// A form shows the message that follows each `where`.
pub type UserName = Text
  where not it.is_blank() and it.char_count() <= 100, "Enter a name of up to 100 characters."

pub data Profile { kitchen: Kitchen }

pub data RoundIndexes { tester: store.Index<Text>, open_until: store.Index<time.Date> }

pub RoundIndexes is store.Indexes<RoundKey, Round> {
  fn add_keys(edit self, _key: RoundKey, saved: Round) {
    for tester_id, _ in saved.claims { @tester.add(tester_id) }
    if saved.status is :open { @open_until.add(saved.brief.due) }
  }
}

// A query collects its rows from just this table, and then reads their secrets.
// src/privacy_proofs.stet needs that order.
pub type Rounds = store.Table<RoundKey, Round, store.InMemory, RoundIndexes>

// A tester's id, and then the two parts of a RoundKey.
pub type ClaimKey = (Text, Text, Int)

pub fn place_in(round: RoundKey, tester_id: Str) -> ClaimKey { (tester_id, round.0, round.1) }

pub fn round_of(place: ClaimKey) -> RoundKey { (place.1, place.2) }

pub data ReportIndexes { review: store.Index<Text> }

pub ReportIndexes is store.Indexes<ClaimKey, Report> {
  fn add_keys(edit self, _key: ClaimKey, saved: Report) { @review.add(saved.review.name) }
}

pub data Payment { amount: Fee, paid_at: Moment, editor_id: Text }

pub type State {
  pub names: store.Table<Text, UserName> = store.Table(),    // by user id
  pub profiles: store.Table<Text, Profile> = store.Table(),  // by user id
  pub rounds: Rounds = store.Table(),

  // The unpublished part of each round. Its owner is its recipe's id.
  pub methods: store.Table<RoundKey, Private<Lines>> = store.Table(),
  pub reports: store.Table<ClaimKey, Report, store.InMemory, ReportIndexes> = store.Table(),
  pub payments: store.Table<ClaimKey, Payment> = store.Table(),

  // Oldest first, for each round that has any. They aren't in its row, which testers' queries read.
  pub failures: store.Table<RoundKey, List<Failure>> = store.Table(),
}

// What was saved before there were rounds belongs to round 1.
pub State is store.Tables {
  rounds as store.named("recipes").key_version(2, by: first_round)
  methods as store.key_version(2, by: first_round)
  reports as store.key_version(2, by: place_in_first_round)
  payments as store.key_version(2, by: place_in_first_round)
}

fn first_round(recipe_id: Text) -> RoundKey? { (recipe_id, 1) }

fn place_in_first_round(key: (Text, Text)) -> ClaimKey? { (key.0, key.1, 1) }

// Every round has a method, a round follows just each that's superseded, and each private row has
// the owner that its key names. Every change is proved to keep this true, and `invariants` tests it
// of the rows that another build saved.
pub spec fn State.is_valid(self) -> Bool {
  (every key: RoundKey {
    if @rounds.row(key) is not none { @methods.row(key)?.owner == key.0 }
  })
    and (every key: RoundKey {
      if key.1 > 1 {
        (@rounds.row(key) is not none) == (@rounds.row((key.0, key.1 - 1))?.status == :superseded)
      } else if key.1 < 1 {
        @rounds.row(key) is none
      }
    })
    and (every key: ClaimKey {
      if @reports.row(key) is some(saved) {
        saved.findings.owner == key.0
          and (saved.question is none or saved.question?.owner == key.0)
          and saved.answered.all(it => it.owner == key.0)
      }
    })
}

pub proof fn new_state_is_valid() { claim State {}.is_valid() }

pub const database = saved_state.Database<State>.new()

// Users sign in with an email address that they've shown is theirs. Their session is in a cookie.
pub const store_options: saved_state.Options = saved_state.Options {
  members: members.Options {
    token_transport: :cookie,
    names: :confirmed_emails,
    // So that an admin who leaves can be removed by another.
    top_role: Role.admin.rank(),
  },
}

pub State is saved_state.Stored {
  keeps_members = true
  keeps_jobs = true
  staff_role = Role.editor.rank()  // The lowest rank for an export that takes `Staff`.

  // This runs after every change, whichever mutation, job or sign-up made it. If a rule is broken,
  // nothing is saved.
  fn rules(before: State, after: State, edit tx: saved_state.Tx) {
    // A new table won't compile until it's listed here, which is the time to give it rules.
    State { names: _, profiles: _, rounds: _, methods: _, reports: _, payments: _, failures: _ } =
      after

    check_people(before, after, edit tx)
    check_rounds(before, after, edit tx)
    check_places(before, after, edit tx)
    check_reports(before, after, edit tx)
    check_questions(before, after, edit tx)
    check_failures(before, after, edit tx)
    check_payments(before, after, edit tx)

    if not tx.skips_proof {
      proved require if before.is_valid() { after.is_valid() }
    }
  }

  // These run after every change too, and at a start on all the rows that another build saved.
  fn invariants(before: State, after: State, edit checks: saved_state.Checks) {
    reports_have_places = checks.keeps_rule(
      "whoever has a report has its place",
      rules.reports_have_claims(before, after),
    )
    proved require reports_have_places

    testers_own_reports = checks.keeps_rule(
      "a report, its questions and its answers belong to its tester",
      rules.testers_own_their_reports(before, after),
    )
    proved require testers_own_reports

    rounds_have_methods = checks.keeps_rule(
      "every round has its own method, which is deleted with it",
      rules.rounds_have_their_methods(before, after),
    )
    proved require rounds_have_methods

    checks.guard_rule(
      "a recipe's rounds count from 1, and all but the last are superseded",
      rules.rounds_are_in_sequence(before, after),
    )
  }
}

// ## The rules, by what they're about
// Each `proved require` has `stet prove` show that no mutation or job can break the rule above it.

fn check_people(before: State, after: State, edit tx: saved_state.Tx) {
  is_own_name = after.names.all_changes(before.names, (member_id, _, _) => member_id == tx.user_id)
  tx.guard_rule(
    "only an editor can set someone else's name",
    is_own_name or roles.is_editor(tx.role),
  )

  own_kitchen = after.profiles.all_changes(before.profiles, (id, _, _) => id == tx.user_id)
  own_kitchen_only = tx.keeps_rule("nobody describes someone else's kitchen", own_kitchen)
  proved require own_kitchen_only
}

fn check_rounds(before: State, after: State, edit tx: saved_state.Tx) {
  only_editors_write = tx.keeps_rule(
    "only an editor changes a recipe",
    roles.is_editor(tx.role) or rules.rounds_read_the_same(before, after),
  )
  proved require only_editors_write

  stays_posted = tx.keeps_rule(
    "a posted recipe never becomes a draft",
    rules.posted_rounds_stay_posted(before, after),
  )
  proved require stays_posted

  follows_a_claim = tx.keeps_rule(
    "a new round follows one that has a claim, and opens with every place free",
    rules.new_rounds_follow_a_claim(before, after),
  )
  proved require follows_a_claim

  earlier_rounds_frozen = tx.keeps_rule(
    "an earlier round keeps its terms and its text, and never opens again",
    rules.earlier_rounds_are_kept(before, after),
  )
  proved require earlier_rounds_frozen
}

fn check_places(before: State, after: State, edit tx: saved_state.Tx) {
  is_editor = roles.is_editor(tx.role)

  claims_are_genuine = tx.keeps_rule(
    "a tester takes an open place for themselves, on the posted terms or by moving their own",
    rules.new_claims_are_genuine(before, after, tx.user_id, is_editor, tx.now),
  )
  proved require claims_are_genuine

  claims_unaltered =
    tx.keeps_rule("a claim is never altered", rules.claims_are_unaltered(before, after))
  proved require claims_unaltered

  freed_by_tester_or_editor = tx.keeps_rule(
    "only its tester or an editor frees a place",
    is_editor or rules.others_keep_their_places(before, after, tx.user_id),
  )
  proved require freed_by_tester_or_editor

  edits_cost_no_place = tx.keeps_rule(
    "editing, closing, reopening or deleting a recipe never costs a tester their place",
    rules.changed_rounds_keep_their_cooks(before, after),
  )
  proved require edits_cost_no_place

  claimed_text_frozen = tx.keeps_rule(
    "a tester's ingredients, method and stated time never change",
    rules.claimed_text_stays_put(before, after),
  )
  proved require claimed_text_frozen
}

fn check_reports(before: State, after: State, edit tx: saved_state.Tx) {
  written_by_its_tester = tx.keeps_rule(
    "only its tester writes a report",
    rules.writes_only_own_reports(before, after, tx.user_id),
  )
  proved require written_by_its_tester

  sent_in_turn = tx.keeps_rule(
    "a report is only sent again after it's been sent back",
    rules.reports_are_sent_in_turn(before, after),
  )
  proved require sent_in_turn

  reviewed_by_another = tx.keeps_rule(
    "only an editor reviews a report, and never their own",
    rules.reviews_are_independent(before, after, tx.user_id, roles.is_editor(tx.role)),
  )
  proved require reviewed_by_another

  waiting_and_accepted_stay = tx.keeps_rule(
    "a waiting report isn't removed, and an accepted one never changes",
    rules.reports_are_kept(before, after),
  )
  proved require waiting_and_accepted_stay

  goes_with_its_place = tx.keeps_rule(
    "a report is only removed when its place is freed",
    rules.reports_only_go_with_their_places(before, after),
  )
  proved require goes_with_its_place
}

fn check_questions(before: State, after: State, edit tx: saved_state.Tx) {
  sent_back_with_question = tx.keeps_rule(
    "a report is sent back with a question, and only its answer takes that away",
    rules.questions_come_with_sending_back(before, after),
  )
  proved require sent_back_with_question

  answers_stay_paired = tx.keeps_rule(
    "each answer is saved with its question, and they stay in order until the place is freed",
    rules.answers_stay_with_their_questions(before, after),
  )
  proved require answers_stay_paired

  questions_are_dated = tx.keeps_rule(
    "a question is saved with the time that it was asked, which nothing else changes",
    rules.questions_are_dated(before, after, tx.now),
  )
  proved require questions_are_dated

  seven_days_to_answer = tx.keeps_rule(
    "for seven days from the latest question, only its tester removes a report",
    rules.testers_have_time_to_answer(before, after, tx.user_id, tx.now),
  )
  proved require seven_days_to_answer
}

fn check_failures(before: State, after: State, edit tx: saved_state.Tx) {
  freeing_records_failure = tx.keeps_rule(
    "a round remembers each freed place whose report didn't say that it worked",
    rules.freed_failures_are_remembered(before, after),
  )
  proved require freeing_records_failure

  failures_follow_text = tx.keeps_rule(
    "a round keeps its failures for just as long as it has the text that failed",
    rules.failures_last_as_long_as_their_text(before, after),
  )
  proved require failures_follow_text
}

fn check_payments(before: State, after: State, edit tx: saved_state.Tx) {
  fees_are_earned = tx.keeps_rule(
    "an editor records someone else's fee, for an accepted report, at the amount that was claimed",
    rules.payments_are_earned(before, after, tx.user_id, roles.is_editor(tx.role)),
  )
  proved require fees_are_earned

  only_adds_payments = after.payments.all_old_rows(before.payments, _ => false)
  recorded_once = tx.keeps_rule("a fee is recorded once, and for good", only_adds_payments)
  proved require recorded_once
}

// A slow, plain version of the board, written from NOTES.md. It shares the app's types but none of
// its logic. src/drawn_runs.tests compares the server with it.
import time
import ../share/kitchen { Kitchen, Stove }
import ../share/places { Needs }
import ../share/stage { Stage }
import ./access { Standing }
import ./desk { Progress }
import ./helpers/samples { march }
import ./recipes { Manuscript }
import ./report { Notes, Outcome }
import ./round { Brief, Status, Usd }

// A position in the model's `rounds`, which has those of every recipe.
pub type RoundIndex = Int

pub type Person = ann | bo | cy | di | admin

// `weight` is how often each is drawn, and `boost` is added while some place is ready for it. A
// week puts most rounds past due, so it's only drawn while somebody has time to answer.
pub table Kind | weight: Int | boost: Int | is_for_editors: Bool {
  describe     | 3           | 0          | false
  take_place   | 18          | 0          | false
  free_place   | 2           | 10         | false
  move_place   | 1           | 30         | false
  report       | 3           | 8          | false
  answer       | 1           | 13         | false
  draft        | 1           | 0          | true
  publish      | 1           | 0          | true
  revise       | 5           | 0          | true
  start_round  | 2           | 12         | true
  post         | 3           | 0          | true
  close        | 1           | 0          | true
  delete       | 2           | 0          | true
  ask          | 2           | 15         | true
  accept       | 2           | 11         | true
  pay          | 1           | 2          | true
  pay_one      | 1           | 3          | true
  swap_role    | 1           | 0          | true
  half_a_day   | 1           | 30         | false
  most_of_week | 0           | 10         | false
  restart      | 1           | 0          | false
}

// Each kind uses just the fields that it needs.
pub data Step {
  kind: Kind,
  who: Person,
  round: RoundIndex,
  tester: Person,
  kitchen: Kitchen,
  written: Manuscript,
  words: Notes,
  answer: Notes,
  written_for: Text?,
  outcome: Outcome,
}

// `recipe` is its recipe's first round, and `status` is none once it's deleted. `failures` has what
// its freed places' reports said against it, and from which kitchens.
pub data Round {
  recipe: RoundIndex,
  number: Int = 1,
  written: Manuscript,
  status: Status?,
  failures: List<(Outcome, Kitchen)> = [],
}

pub data Place {
  tester: Person,
  round: RoundIndex,
  kitchen: Kitchen,
  fee: Usd,
  stage: Stage = :cooking,
  notes: Text? = none,
  outcome: Outcome? = none,
  question: Text? = none,
  answered: List<(Text, Text)> = [],
  hours_to_answer: Int = 0,
}

// `hour` counts from the start of March 1 in UTC.
pub data Model {
  hour: Int = 9,
  editors: Set<Person> = Set.of([Person.admin]),
  kitchens: Map<Person, Kitchen> = Map(),
  rounds: List<Round> = [],
  places: List<Place> = [],
  claimed_under: Map<(Person, RoundIndex), time.Date> = Map(),  // by tester and round
}

// Where the app counts, this tries every way to fill the places. A beginner is never less use than
// another cook with the same stove.
fn can_complete(needs: Needs, cooks: [Kitchen]) -> Bool {
  if cooks.size < needs.places {
    return Stove.all.any(
      stove => can_complete(needs, cooks + [Kitchen { stove, experience: :beginner }])
    )
  }

  cooks.size == needs.places and unmet(needs, cooks) == 0
}

fn unmet(needs: Needs, cooks: [Kitchen]) -> Int {
  lacks_beginner = needs.wants_beginner and cooks.all(cook => cook.experience != :beginner)
  stoves = needs.stoves.count(stove => cooks.all(cook => cook.stove != stove))
  if lacks_beginner { stoves + 1 } else { stoves }
}

fn text_of(written: Manuscript) -> Text {
  "{written.brief.ingredients}|{written.method}|{written.brief.minutes}"
}

pub fn Model.cooks(self, round: RoundIndex) -> List<Kitchen> {
  @places.filter(place => place.round == round).map(place => place.kitchen)
}

// All the rounds of this one's recipe, newest first.
pub fn Model.recipe_rounds(self, round: RoundIndex) -> List<RoundIndex> {
  all = List.filled_by(@rounds.size, at => at)
  all.filter(at => @rounds[at].recipe == @rounds[round].recipe).reversed()
}

pub fn Model.latest(self, round: RoundIndex) -> RoundIndex { @recipe_rounds(round)[0] }

// The round that a tester is shown when their address names this one.
pub fn Model.shown(self, who: Person, round: RoundIndex) -> RoundIndex {
  if @find_place(who, round) is not none { return round }
  @recipe_rounds(round).first_where(at => at > round and @find_place(who, at) is not none)
    else @latest(round)
}

// The places in all the rounds of this one's recipe.
pub fn Model.recipe_places(self, round: RoundIndex) -> List<Place> {
  @places.filter(place => @rounds[place.round].recipe == @rounds[round].recipe)
}

pub fn Model.progress(self, round: RoundIndex) -> Progress {
  (brief, status, cooks) = (@rounds[round].written.brief, @rounds[round].status, @cooks(round))
  places = @places.filter(place => place.round == round)
  if status == :draft { return :draft }
  if status == :open and not @is_past_due(brief) and cooks.size < brief.needs.places {
    return :recruiting
  }

  if cooks.size == 0 or unmet(brief.needs, cooks) > 0 { return :stalled }
  if places.any(place => place.stage is :cooking | :sent_back | :in_review) { return :testing }
  if @rounds[round].failures.size > 0 { return :needs_work }
  if places.any(place => place.outcome != :worked) { :needs_work } else { :passed }
}

pub fn Model.find_place(self, tester: Person, round: RoundIndex) -> Int? {
  @places.find_where(place => place.tester == tester and place.round == round)
}

fn Model.has_ended(self, day: time.Date) -> Bool {
  @hour >= time.days_between(march(1), day) * 24 + 36
}

pub fn Model.is_past_due(self, brief: Brief) -> Bool { @has_ended(brief.due) }

// The date by which this person is told to report.
pub fn Model.due(self, who: Person, round: RoundIndex) -> time.Date {
  posted = @rounds[round].written.brief.due
  if @find_place(who, round) is none { return posted }
  claimed = @claimed_under.get((who, round)) else panic("every place was claimed")
  if claimed > posted { claimed } else { posted }
}

pub fn Model.is_overdue(self, place: Place) -> Bool {
  place.stage is :cooking | :sent_back
    and place.hours_to_answer == 0
    and @has_ended(@due(place.tester, place.round))
}

pub fn Model.standing(self, who: Person, round: RoundIndex) -> Standing {
  (brief, cooks) = (@rounds[round].written.brief, @cooks(round))
  if @find_place(who, round) is not none { return :claimed }
  if @rounds[round].status != :open { return :closed }
  if @is_past_due(brief) { return :past_due }
  if cooks.size == brief.needs.places { return :full }
  if @editors.has(who) { return :editor }

  joined = cooks + [@kitchens.get(who) else return :no_kitchen]
  if not can_complete(brief.needs, joined) { return :held_for_others }
  if unmet(brief.needs, joined) < unmet(brief.needs, cooks) { :needed } else { :welcome }
}

// The place that this person would have if they moved the one in `round`, with its date, or none if
// they can't.
pub fn Model.after_move(self, who: Person, round: RoundIndex) -> (Place, time.Date)? {
  (place, latest) = (@places[try @find_place(who, round)], @latest(round))
  brief = @rounds[latest].written.brief
  if @editors.has(who) or place.stage != :cooking or @find_place(who, latest) is not none {
    return none
  }

  if @rounds[latest].status != :open or @is_past_due(brief) { return none }
  if not can_complete(brief.needs, @cooks(latest) + [place.kitchen]) { return none }
  fee: Usd = if place.fee > brief.fee { place.fee } else { brief.fee }
  due = if @due(who, round) > brief.due { @due(who, round) } else { brief.due }
  (Place { tester: who, round: latest, kitchen: place.kitchen, fee }, due)
}

pub fn Model.allows(self, step: Step) -> Bool {
  is_editor = @editors.has(step.who)
  if step.kind.is_for_editors and not is_editor { return false }

  (round, brief, is_own) = (@rounds[step.round], step.written.brief, step.who == step.tester)
  place = @find_place(step.tester, step.round).map(at => copy @places[at])
  stage = place?.stage
  if step.kind is :take_place | :revise | :start_round | :post | :close | :delete
      and @latest(step.round) != step.round {
    return false
  }

  match step.kind {
    :describe | :half_a_day | :most_of_week | :restart => true
    :take_place => @standing(step.who, step.round) is :needed | :welcome
    :free_place => (is_own or (is_editor and place?.hours_to_answer == 0))
      and stage is some(:cooking | :sent_back)
    :move_place => is_own and @after_move(step.who, step.round) is not none
    :report => is_own and stage == :cooking
    :answer => is_own and stage == :sent_back and step.written_for == place?.question
    :draft | :publish => can_complete(brief.needs, []) and not @is_past_due(brief)
    :revise => round.status is not none
      and can_complete(brief.needs, @cooks(step.round))
      and (@cooks(step.round).is_empty() or text_of(step.written) == text_of(round.written))
      and (brief.due == round.written.brief.due or not @is_past_due(brief))
    :start_round => not @cooks(step.round).is_empty()
      and can_complete(brief.needs, [])
      and not @is_past_due(brief)
    :post => round.status is not none and not @is_past_due(round.written.brief)
    :close => round.status is some(:open | :closed)
    :delete => round.status is not none and @recipe_places(step.round).is_empty()
    :ask | :accept => not is_own and stage is some(:in_review | :sent_back)
    :pay => not is_own and @places.any(it => it.tester == step.tester and it.stage == :accepted)
    :pay_one => not is_own and stage == :accepted
    :swap_role => step.who == :admin and not is_own
  }
}

// The step has to be one that's allowed.
pub fn Model.apply(edit self, step: Step) {
  match step.kind {
    :describe => @kitchens[step.who] = step.kitchen
    :take_place => {
      kitchen = @kitchens.get(step.who) else panic("only a tester with a kitchen may claim")
      fee = @rounds[step.round].written.brief.fee
      @claimed_under[(step.who, step.round)] = @rounds[step.round].written.brief.due
      @places.push(Place { tester: step.who, round: step.round, kitchen, fee })
    }
    :free_place => {
      freed =
        @places.remove(@find_place(step.tester, step.round) else panic("they have that place"))
      if freed.outcome is some(outcome) and outcome != :worked {
        @rounds[step.round].failures.push((outcome, freed.kitchen))
      }
    }
    :move_place => {
      (place, due) = @after_move(step.who, step.round) else panic("the move is allowed")
      @places.retain(it => it.tester != step.who or it.round != step.round)
      @claimed_under[(step.who, place.round)] = due
      @places.push(place)
    }
    :report | :answer | :ask | :accept | :pay | :pay_one => for edit place in @places {
      if place.tester == step.tester { place.advance(step) }
    }
    :draft => @rounds.push(Round { recipe: @rounds.size, written: step.written, status: :draft })
    :publish => @rounds.push(Round { recipe: @rounds.size, written: step.written, status: :open })
    :revise => {
      edit round = @rounds[step.round]
      if text_of(step.written) != text_of(round.written) { round.failures = [] }
      round.written = step.written
    }
    :start_round => {
      (recipe, number) = (@rounds[step.round].recipe, @rounds[step.round].number + 1)
      @rounds[step.round].status = :superseded
      @rounds.push(Round { recipe, number, written: step.written, status: :open })
    }
    :post => @rounds[step.round].status = :open
    :close => @rounds[step.round].status = :closed
    :delete => for at in @recipe_rounds(step.round) { @rounds[at].status = none }
    :swap_role => if @editors.has(step.tester) {
      _ = @editors.swap_remove(step.tester)
    } else {
      @editors.add(step.tester)
    }
    :half_a_day => @pass(12)
    :most_of_week => @pass(156)
    :restart => {}
  }
}

fn Model.pass(edit self, hours: Int) {
  @hour += hours
  for edit place in @places {
    place.hours_to_answer = max(0, place.hours_to_answer - hours)
  }
}

fn Place.advance(edit self, step: Step) {
  match (step.kind, @round == step.round) {
    (:report, true) => (@stage, @notes, @outcome) = (:in_review, step.words, step.outcome)
    (:answer, true) => {
      @answered.push((@question.take() else panic("it was sent back"), step.answer))
      (@stage, @notes, @outcome, @hours_to_answer) = (:in_review, step.words, step.outcome, 0)
    }
    (:ask, true) => (@stage, @question, @hours_to_answer) = (:sent_back, step.words, 168)
    (:accept, true) => (@stage, @hours_to_answer) = (:accepted, 0)
    (:pay_one, true) => @stage = :paid
    (:pay, _) if @stage == :accepted => @stage = :paid
    else => {}
  }
}

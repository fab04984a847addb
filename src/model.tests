// A slow, plain version of the board, written from NOTES.md. It shares the app's types but none of
// its logic. src/drawn_runs.tests compares the server with it.
import time
import ../share/kitchen { Kitchen, Stove }
import ../share/places { Needs }
import ../share/stage { Stage }
import ./access { Standing }
import ./desk { Progress }
import ./helpers/samples { march }
import ./recipe { Brief, Status, Usd }
import ./recipes { Manuscript }
import ./report { Notes, Outcome }

pub type Person = ann | bo | cy | di | admin

// `weight` is how often each is drawn.
pub table Kind | weight: Int | is_for_editors: Bool {
  describe     | 3           | false
  take_place   | 12          | false
  free_place   | 4           | false
  move_place   | 12          | false
  report       | 7           | false
  answer       | 6           | false
  draft        | 1           | true
  publish      | 1           | true
  revise       | 4           | true
  start_round  | 6           | true
  post         | 3           | true
  close        | 1           | true
  delete       | 1           | true
  ask          | 6           | true
  accept       | 5           | true
  pay          | 2           | true
  pay_one      | 2           | true
  swap_role    | 1           | true
  half_a_day   | 2           | false
  most_of_week | 5           | false
  restart      | 1           | false
}

// Each kind uses just the fields that it needs. `dish` is a position in the model's dishes.
pub data Step {
  kind: Kind,
  who: Person,
  dish: Int,
  tester: Person,
  kitchen: Kitchen,
  written: Manuscript,
  words: Notes,
  answer: Notes,
  written_for: Text?,
  outcome: Outcome,
}

// One round. `recipe` is the position of its recipe's first, and `status` is none once it's
// deleted. `failures` has what its freed places' reports said against it, and from which kitchens.
pub data Dish {
  recipe: Int,
  round: Int = 1,
  written: Manuscript,
  status: Status?,
  failures: List<(Outcome, Kitchen)> = [],
}

pub data Place {
  tester: Person,
  dish: Int,
  kitchen: Kitchen,
  fee: Usd,
  stage: Stage = :cooking,
  notes: Text? = none,
  outcome: Outcome? = none,
  question: Text? = none,
  answered: List<(Text, Text)> = [],
  hours_to_answer: Int = 0,
}

// `hour` counts from the start of March 1 in UTC.
pub data Model {
  hour: Int = 9,
  editors: Set<Person> = Set.of([Person.admin]),
  kitchens: Map<Person, Kitchen> = Map(),
  dishes: List<Dish> = [],
  places: List<Place> = [],
  claimed_under: Map<(Person, Int), time.Date> = Map(),  // by tester and dish
}

// Where the app counts, this tries every way to fill the places. A beginner is never less use than
// another cook with the same stove.
fn can_complete(needs: Needs, cooks: [Kitchen]) -> Bool {
  if cooks.size < needs.places {
    return Stove.all.any(
      stove => can_complete(needs, cooks + [Kitchen { stove, experience: :beginner }])
    )
  }

  cooks.size == needs.places and unmet(needs, cooks) == 0
}

fn unmet(needs: Needs, cooks: [Kitchen]) -> Int {
  lacks_beginner = needs.wants_beginner and cooks.all(cook => cook.experience != :beginner)
  stoves = needs.stoves.count(stove => cooks.all(cook => cook.stove != stove))
  if lacks_beginner { stoves + 1 } else { stoves }
}

fn text_of(written: Manuscript) -> Text {
  "{written.brief.ingredients}|{written.method}|{written.brief.minutes}"
}

pub fn Model.cooks(self, dish: Int) -> List<Kitchen> {
  @places.filter(place => place.dish == dish).map(place => place.kitchen)
}

// The positions of all the rounds of this one's recipe, newest first.
pub fn Model.rounds(self, dish: Int) -> List<Int> {
  all = List.filled_by(@dishes.size, at => at)
  all.filter(at => @dishes[at].recipe == @dishes[dish].recipe).reversed()
}

pub fn Model.latest(self, dish: Int) -> Int { @rounds(dish)[0] }

// The round that a tester is shown when their address names this one.
pub fn Model.shown(self, who: Person, dish: Int) -> Int {
  if @find_place(who, dish) is not none { return dish }
  @rounds(dish).first_where(at => at > dish and @find_place(who, at) is not none) else @latest(dish)
}

// The places in all the rounds of this one's recipe.
pub fn Model.recipe_places(self, dish: Int) -> List<Place> {
  @places.filter(place => @dishes[place.dish].recipe == @dishes[dish].recipe)
}

pub fn Model.progress(self, dish: Int) -> Progress {
  (brief, status, cooks) = (@dishes[dish].written.brief, @dishes[dish].status, @cooks(dish))
  places = @places.filter(place => place.dish == dish)
  if status == :draft { return :draft }
  if status == :open and not @is_past_due(brief) and cooks.size < brief.needs.places {
    return :recruiting
  }

  if cooks.size == 0 or unmet(brief.needs, cooks) > 0 { return :stalled }
  if places.any(place => place.stage is :cooking | :sent_back | :in_review) { return :testing }
  if @dishes[dish].failures.size > 0 { return :needs_work }
  if places.any(place => place.outcome != :worked) { :needs_work } else { :passed }
}

pub fn Model.find_place(self, tester: Person, dish: Int) -> Int? {
  @places.find_where(place => place.tester == tester and place.dish == dish)
}

fn Model.has_ended(self, day: time.Date) -> Bool {
  @hour >= time.days_between(march(1), day) * 24 + 36
}

pub fn Model.is_past_due(self, brief: Brief) -> Bool { @has_ended(brief.due) }

// The date by which this person is told to report.
pub fn Model.due(self, who: Person, dish: Int) -> time.Date {
  posted = @dishes[dish].written.brief.due
  if @find_place(who, dish) is none { return posted }
  claimed = @claimed_under.get((who, dish)) else panic("every place was claimed")
  if claimed > posted { claimed } else { posted }
}

pub fn Model.is_overdue(self, place: Place) -> Bool {
  place.stage is :cooking | :sent_back
    and place.hours_to_answer == 0
    and @has_ended(@due(place.tester, place.dish))
}

pub fn Model.standing(self, who: Person, dish: Int) -> Standing {
  (brief, cooks) = (@dishes[dish].written.brief, @cooks(dish))
  if @find_place(who, dish) is not none { return :claimed }
  if @dishes[dish].status != :open { return :closed }
  if @is_past_due(brief) { return :past_due }
  if cooks.size == brief.needs.places { return :full }
  if @editors.has(who) { return :editor }

  joined = cooks + [@kitchens.get(who) else return :no_kitchen]
  if not can_complete(brief.needs, joined) { return :held_for_others }
  if unmet(brief.needs, joined) < unmet(brief.needs, cooks) { :needed } else { :welcome }
}

// The place that this person would have if they moved the one in `dish`, with its date, or none if
// they can't.
pub fn Model.after_move(self, who: Person, dish: Int) -> (Place, time.Date)? {
  (place, latest) = (@places[try @find_place(who, dish)], @latest(dish))
  brief = @dishes[latest].written.brief
  if @editors.has(who) or place.stage != :cooking or @find_place(who, latest) is not none {
    return none
  }

  if @dishes[latest].status != :open or @is_past_due(brief) { return none }
  if not can_complete(brief.needs, @cooks(latest) + [place.kitchen]) { return none }
  fee: Usd = if place.fee > brief.fee { place.fee } else { brief.fee }
  due = if @due(who, dish) > brief.due { @due(who, dish) } else { brief.due }
  (Place { tester: who, dish: latest, kitchen: place.kitchen, fee }, due)
}

pub fn Model.allows(self, step: Step) -> Bool {
  is_editor = @editors.has(step.who)
  if step.kind.is_for_editors and not is_editor { return false }

  (dish, brief, is_own) = (@dishes[step.dish], step.written.brief, step.who == step.tester)
  place = @find_place(step.tester, step.dish).map(at => copy @places[at])
  stage = place?.stage
  if step.kind is :take_place | :revise | :start_round | :post | :close | :delete
      and @latest(step.dish) != step.dish {
    return false
  }

  match step.kind {
    :describe | :half_a_day | :most_of_week | :restart => true
    :take_place => @standing(step.who, step.dish) is :needed | :welcome
    :free_place => (is_own or (is_editor and place?.hours_to_answer == 0))
      and stage is some(:cooking | :sent_back)
    :move_place => is_own and @after_move(step.who, step.dish) is not none
    :report => is_own and stage == :cooking
    :answer => is_own and stage == :sent_back and step.written_for == place?.question
    :draft | :publish => can_complete(brief.needs, []) and not @is_past_due(brief)
    :revise => dish.status is not none
      and can_complete(brief.needs, @cooks(step.dish))
      and (@cooks(step.dish).is_empty() or text_of(step.written) == text_of(dish.written))
      and (brief.due == dish.written.brief.due or not @is_past_due(brief))
    :start_round =>
      not @cooks(step.dish).is_empty() and can_complete(brief.needs, []) and not @is_past_due(brief)
    :post => dish.status is not none and not @is_past_due(dish.written.brief)
    :close => dish.status is some(:open | :closed)
    :delete => dish.status is not none and @recipe_places(step.dish).is_empty()
    :ask | :accept => not is_own and stage is some(:in_review | :sent_back)
    :pay => not is_own and @places.any(it => it.tester == step.tester and it.stage == :accepted)
    :pay_one => not is_own and stage == :accepted
    :swap_role => step.who == :admin and not is_own
  }
}

// The step has to be one that's allowed.
pub fn Model.apply(edit self, step: Step) {
  match step.kind {
    :describe => @kitchens[step.who] = step.kitchen
    :take_place => {
      kitchen = @kitchens.get(step.who) else panic("only a tester with a kitchen may claim")
      fee = @dishes[step.dish].written.brief.fee
      @claimed_under[(step.who, step.dish)] = @dishes[step.dish].written.brief.due
      @places.push(Place { tester: step.who, dish: step.dish, kitchen, fee })
    }
    :free_place => {
      freed = @places.remove(@find_place(step.tester, step.dish) else panic("the place is held"))
      if freed.outcome is some(outcome) and outcome != :worked {
        @dishes[step.dish].failures.push((outcome, freed.kitchen))
      }
    }
    :move_place => {
      (place, due) = @after_move(step.who, step.dish) else panic("the move is allowed")
      @places.retain(it => it.tester != step.who or it.dish != step.dish)
      @claimed_under[(step.who, place.dish)] = due
      @places.push(place)
    }
    :report | :answer | :ask | :accept | :pay | :pay_one => for edit place in @places {
      if place.tester == step.tester { place.advance(step) }
    }
    :draft => @dishes.push(Dish { recipe: @dishes.size, written: step.written, status: :draft })
    :publish => @dishes.push(Dish { recipe: @dishes.size, written: step.written, status: :open })
    :revise => {
      edit dish = @dishes[step.dish]
      if text_of(step.written) != text_of(dish.written) { dish.failures = [] }
      dish.written = step.written
    }
    :start_round => {
      (recipe, round) = (@dishes[step.dish].recipe, @dishes[step.dish].round + 1)
      @dishes[step.dish].status = :superseded
      @dishes.push(Dish { recipe, round, written: step.written, status: :open })
    }
    :post => @dishes[step.dish].status = :open
    :close => @dishes[step.dish].status = :closed
    :delete => for at in @rounds(step.dish) { @dishes[at].status = none }
    :swap_role => if @editors.has(step.tester) {
      _ = @editors.swap_remove(step.tester)
    } else {
      @editors.add(step.tester)
    }
    :half_a_day => @pass(12)
    :most_of_week => @pass(156)
    :restart => {}
  }
}

fn Model.pass(edit self, hours: Int) {
  @hour += hours
  for edit place in @places {
    place.hours_to_answer = max(0, place.hours_to_answer - hours)
  }
}

fn Place.advance(edit self, step: Step) {
  match (step.kind, @dish == step.dish) {
    (:report, true) => (@stage, @notes, @outcome) = (:in_review, step.words, step.outcome)
    (:answer, true) => {
      @answered.push((@question.take() else panic("it was sent back"), step.answer))
      (@stage, @notes, @outcome, @hours_to_answer) = (:in_review, step.words, step.outcome, 0)
    }
    (:ask, true) => (@stage, @question, @hours_to_answer) = (:sent_back, step.words, 168)
    (:accept, true) => (@stage, @hours_to_answer) = (:accepted, 0)
    (:pay_one, true) => @stage = :paid
    (:pay, _) if @stage == :accepted => @stage = :paid
    else => {}
  }
}

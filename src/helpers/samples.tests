// Plain values for tests, which need no server.
import time
import ../../share/kitchen { Kitchen }
import ../../share/places { Needs }
import ../claims { Assignment, Question }
import ../recipes { Manuscript }
import ../round { Brief }

// A scene starts on March 1.
pub fn march(day: Int) -> time.Date { time.Date.of(2027, 3, day) else panic("March has 31 days") }

pub fn june(day: Int) -> time.Date { time.Date.of(2027, 6, day) else panic("June has 30 days") }

// Three places, of which a gas cook, an induction cook and a beginner need two.
pub const usual_needs = Needs { places: 3, stoves: [:gas, :induction], wants_beginner: true }

pub const any_three = Needs { places: 3, stoves: [], wants_beginner: false }

pub const first_method = "Toast the rice.\nAdd the stock."

pub fn sample(title: Str, needs: Needs = usual_needs) -> Manuscript {
  brief = Brief {
    title,
    book: "Weeknights",
    summary: "Tell us whether it catches.",
    minutes: 75,
    ingredients: "Rice\n\nStock",
    fee: 40,
    due: march(15),
    needs,
  }

  Manuscript { brief, method: first_method }
}

// What a browser could send about a place that it was never shown.
pub fn made_up(recipe_id: Str, tester_id: Str) -> Assignment {
  brief = sample("Risotto").brief
  Assignment {
    recipe_id,
    round: 1,
    title: brief.title,
    due: brief.due,
    round_due: brief.due,
    stated_minutes: brief.minutes,
    tester_id,
    tester_name: "",
    kitchen: Kitchen { stove: :gas, experience: :confident },
    fee: brief.fee,
    claimed_at: Moment.epoch(),
    stage: :cooking,
    is_overdue: false,
    sent_at: none,
    findings: none,
    question: none,
    kept_until: none,
  }
}

pub fn unanswered(words: Str) -> Question { Question { words, state: :awaits_answer } }

pub const superseded =
  "A newer round has already started, so round 1 takes no more claims or changes."

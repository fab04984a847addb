// A tester's report as it's saved.
import json { Json }
import zone
import server/private_rows { Private }
import ../share/kitchen { Kitchen }
import ./round { Minutes }

pub type Outcome = worked | needed_changes | failed

pub type Notes = Text
  where not it.is_blank() and it.char_count() <= 4_000, "Write a few words, up to 4,000 characters."

pub data Findings { outcome: Outcome, minutes: Minutes, notes: Notes }

// All that's kept of a report whose place was freed, if its outcome wasn't `worked`.
pub data Failure { outcome: Outcome, kitchen: Kitchen }

pub Failure is Json  // Editors are shown all of it.

pub type Review = waiting | sent_back | accepted

pub data Exchange { question: Notes, answer: Notes }

// The tester owns every private part. `question` moves to the end of `answered` when they answer
// it, and until then `question_state` says how it stands. `asked_at` is the latest question's time,
// and is none for one from before those times were saved.
pub data Report {
  review: Review,
  sent_at: Moment,
  findings: Private<Findings>,
  question: Private<Notes>?,
  asked_at: Moment?,
  answered: List<Private<Exchange>> = [],
}

// Why a question has no answer of its own.
pub type QuestionState =
  | awaits_answer
  | report_accepted
  | answered_by_report  // An earlier build had no box for an answer, so the report was sent again.

pub fn Report.question_state(self) -> QuestionState? {
  if @question is none { return none }
  match @review {
    :sent_back => :awaits_answer
    :accepted => :report_accepted
    :waiting => :answered_by_report
  }
}

pub const time_to_answer = 168h

// When the tester's time to answer ends, if there's a question and it hasn't ended yet.
pub fn Report.kept_until(self, now: Moment) -> Moment? {
  end = (try @asked_at) + time_to_answer
  if @review is :sent_back and now < end { end } else { none }
}

// The server doesn't know its reader's time zone.
pub fn in_utc(at: Moment) -> Text { zone.format("%-d %B %Y at %H:%M UTC", at) }

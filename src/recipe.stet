// A recipe as it's saved. A form shows the message that follows each `where`.
import time
import ../share/places { Needs }

pub type Usd = Decimal(2)
pub type Fee = Usd where 1 <= it <= 10_000, "Offer a fee from $1 to $10,000."
pub type Minutes = Int where 1 <= it <= 10_080, "Enter from 1 to 10,080 minutes, which is a week."

pub type Title = Text
  where not it.is_blank() and it.char_count() <= 100, "Enter a title of up to 100 characters."

pub type Summary = Text where it.char_count() <= 600, "Keep this to 600 characters."

pub type Lines = Text
  where not it.is_blank() and it.char_count() <= 8_000, "Fill this in, with up to 8,000 characters."

// All that a tester can read before claiming. `due` is the last day for claims and reports.
pub data Brief {
  title: Title,
  book: Title,
  summary: Summary,
  minutes: Minutes,
  ingredients: Lines,
  fee: Fee,
  due: time.Date,
  needs: Needs,
}

pub type Status = draft | open | closed

pub data Recipe { brief: Brief, status: Status } where brief.needs.can_be_met([])

// Testers live anywhere, so a day lasts until it has ended in the last time zone.
pub fn has_passed(day: time.Date, now: Moment) -> Bool { day < time.date(now - 12h) }

// Tells a tester what an editor has done, since they may not open the board again for weeks. Each
// mail is queued in the change that it's about, so it's only sent if that was saved.
import error
import json { Json }
import smtp
import server/backend { Tx }
import server/jobs
import server/mail
import ../share/round_name { RoundName }
import ./mail_settings { Mailer }
import ./naming { find_name, name_of_round }
import ./report { in_utc, time_to_answer }
import ./round { Usd }
import ./state { ClaimKey, database, State, round_of }

// What an editor did to a place, which may have been overtaken by the time that its mail goes.
type Occasion = question(recipe_id: Text, asked_at: Moment) | release(recipe_id: Text)

Occasion is Json

table Occasion.subject(self) -> Str {
  :question(_, _) => "A question about your report"
  :release(_)     => "Your place has been released"
}

fn Occasion.words(self, name: RoundName) -> Text {
  match self {
    :question(_, asked_at) => {
      question = "The editor has a question about your report on {name.text()}."
      "{question} Your place is kept for your answer until {in_utc(asked_at + time_to_answer)}."
    }
    :release(_) =>
      "The editor has released your place on {name.text()}, so please don't cook it for us."
  }
}

fn Occasion.is_still_true(self, db: State, place: ClaimKey) -> Bool {
  match self {
    :question(_, asked_at) => db.reports.get(place) is some(saved)
      and saved.review is :sent_back
      and saved.asked_at == asked_at
    :release(_) => db.rounds.get(round_of(place))?.claims.has(place.0) != true
  }
}

// A mail as it's saved in the queue. It needs both its words and what they're about:
// - `text` is its words when it was queued. They can't always be made again, since the recipe may
//   be given another title or deleted, and a payment's amount is nowhere else.
// - `about` and `round` say what to check as it's about to go, and `occasion` gives them together.
//   `about` is none for a payment, and for whatever the earliest builds queued. `round` is outside
//   it so that mail from before there were rounds reads as round 1's.
data Letter { tester_id: Text, subject: Text, text: Text, about: Occasion? = none, round: Int = 1 }

Letter is Json { is_saved = true }

fn Letter.occasion(self) -> (Occasion, ClaimKey)? {
  about = try @about
  recipe_id = match about {
    :question(id, _) | :release(id) => id
  }

  (about, (@tester_id, recipe_id, @round))
}

// What it should say if it goes now, or none if it's no longer true. Its words are only made again
// if its recipe has several rounds, since it may have been queued when there was no round to name.
fn Letter.text_to_send(self, db: State) -> Text? {
  (occasion, place) = @occasion() else return @text
  if not occasion.is_still_true(db, place) { return none }
  match find_name(db.rounds, round_of(place)) {
    some(name) if name.has_rounds() => occasion.words(name)
    else => @text
  }
}

data Letters {}

Letters is jobs.Queue {
  name = "letters"
  Value = Letter
}

pub fn tell_of_question(db: State, edit tx: Tx, place: ClaimKey) {
  tell_of(db, edit tx, place, :question(place.1, tx.now))
}

pub fn tell_of_release(db: State, edit tx: Tx, place: ClaimKey) {
  tell_of(db, edit tx, place, :release(place.1))
}

fn tell_of(db: State, edit tx: Tx, place: ClaimKey, about: Occasion) {
  (tester_id, _, round) = place
  text = about.words(name_of_round(db.rounds, round_of(place)))
  queue(edit tx, Letter { tester_id, subject: about.subject(), text, about, round })
}

pub fn tell_of_payment(edit tx: Tx, tester_id: Str, amount: Usd) {
  text = "We've paid you ${amount} for testing our recipes. Thank you."
  queue(edit tx, Letter { tester_id, subject: "Your fee has been paid", text })
}

fn queue(edit tx: Tx, letter: Letter) { Letters {}.add(edit tx, letter.tester_id, letter) }

// Runs until the server stops. account_mail logs what's wrong with the settings.
pub fn send_letters() {
  (mailer, site_url) = (mail_settings.mailer(), mail_settings.site_url()) catch _ { return }
  Letters {}.run_calls(database, :one_peer, job => send(mailer, site_url, job))
}

fn send(mailer: Mailer, site_url: Href, job: jobs.Job<Letter>) {
  tester = database.members().get(job.value.tester_id) else return
  if tester.disabled { return }
  text = job.value.text_to_send(database.state()) else return

  address = smtp.Address.parse_international(tester.name)
    else fail jobs.give_up(error.other("a tester's address can't be mailed"))
  link: Href = "{site_url}/my-tests"
  message = smtp.Mail {
    sender: smtp.Mailbox { name: "Test Kitchens Wanted", address: mailer.sender },
    to: [smtp.Mailbox { name: "", address }],
    subject: job.value.subject,
    text: "{text}\n\n{link}\n",
  }

  with mail.Transport = mailer.relay {
    jobs.require_sent(mail.try_send(job.idempotency_key, message))
  }
}

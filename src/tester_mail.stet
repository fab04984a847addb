// Tells a tester what an editor has done, since they may not open the board again for weeks. Each
// mail is queued in the change that it's about, so it's only sent if that was saved.
import error
import json { Json }
import smtp
import server/backend { Tx }
import server/jobs
import server/mail
import ./mail_settings { Mailer }
import ./naming { find_name }
import ./report { in_utc, time_to_answer }
import ./round { Usd }
import ./state { ClaimKey, database, State }

// What may have been overtaken by the time that a mail goes.
type Occasion = question(recipe_id: Text, asked_at: Moment) | release(recipe_id: Text)

Occasion is Json

// `round` goes with the recipe in `about`.
data Letter { tester_id: Text, subject: Text, text: Text, about: Occasion? = none, round: Int = 1 }

Letter is Json { is_saved = true }

data Letters {}

Letters is jobs.Queue {
  name = "letters"
  Value = Letter
}

pub fn tell_of_question(edit tx: Tx, place: ClaimKey, name: Str) {
  (tester_id, recipe_id, round) = place
  text = question_text(name, tx.now)
  about = Occasion.question(recipe_id, tx.now)
  queue(edit tx, Letter { tester_id, subject: "A question about your report", text, about, round })
}

pub fn tell_of_release(edit tx: Tx, place: ClaimKey, name: Str) {
  (tester_id, recipe_id, round) = place
  text = release_text(name)
  about = Occasion.release(recipe_id)
  queue(edit tx, Letter { tester_id, subject: "Your place has been released", text, about, round })
}

pub fn tell_of_payment(edit tx: Tx, tester_id: Str, amount: Usd) {
  text = "We've paid you ${amount} for testing our recipes. Thank you."
  queue(edit tx, Letter { tester_id, subject: "Your fee has been paid", text })
}

fn queue(edit tx: Tx, letter: Letter) { Letters {}.add(edit tx, letter.tester_id, letter) }

fn question_text(name: Str, asked_at: Moment) -> Text {
  question = "The editor has a question about your report on {name}."
  "{question} Your place is kept for your answer until {in_utc(asked_at + time_to_answer)}."
}

fn release_text(name: Str) -> Text {
  "The editor has released your place on {name}, so please don't cook it for us."
}

// Its recipe may have got a second round since it was queued, and the tester a place in that.
fn Letter.text_now(self, db: State) -> Text {
  match @about {
    some(:question(id, asked_at))
      if find_name(db.rounds, (id, @round)) is some(name) and name.has_rounds() =>
        question_text(name.text(), asked_at)
    some(:release(id)) if find_name(db.rounds, (id, @round)) is some(name) and name.has_rounds() =>
      release_text(name.text())
    else => @text
  }
}

fn Letter.is_still_true(self, db: State) -> Bool {
  match @about {
    some(:question(recipe_id, asked_at)) => db.reports.get((@tester_id, recipe_id, @round))
        is some(saved)
      and saved.review is :sent_back
      and saved.asked_at == asked_at
    some(:release(recipe_id)) => db.rounds.get((recipe_id, @round))?.claims.has(@tester_id) != true
    none => true
  }
}

// Runs until the server stops. account_mail logs what's wrong with the settings.
pub fn send_letters() {
  (mailer, site_url) = (mail_settings.mailer(), mail_settings.site_url()) catch _ { return }
  Letters {}.run_calls(database, :one_peer, job => send(mailer, site_url, job))
}

fn send(mailer: Mailer, site_url: Href, job: jobs.Job<Letter>) {
  tester = database.members().get(job.value.tester_id) else return
  if tester.disabled or not job.value.is_still_true(database.state()) { return }

  address = smtp.Address.parse_international(tester.name)
    else fail jobs.give_up(error.other("a tester's address can't be mailed"))
  link: Href = "{site_url}/my-tests"
  message = smtp.Mail {
    sender: smtp.Mailbox { name: "Test Kitchens Wanted", address: mailer.sender },
    to: [smtp.Mailbox { name: "", address }],
    subject: job.value.subject,
    text: "{job.value.text_now(database.state())}\n\n{link}\n",
  }

  with mail.Transport = mailer.relay {
    jobs.require_sent(mail.try_send(job.idempotency_key, message))
  }
}

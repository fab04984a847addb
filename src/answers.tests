// A tester's answers to an editor's questions.
import calls { Edit, Seen }
import test_tabs { css }
import server/scenarios { TestClient, becomes_true, stored_rows, wait }
import ./claims { Assignment }
import ./helpers/accounts { signed_in }
import ./helpers/samples { unanswered }
import ./helpers/shown { conversation, place_of, seen_now }
import ./helpers/steps {
  accept, answer_on, answer_question, answering, ask, claiming, give_back, report_on,
}
import ./helpers/stories { claimed_soup }
import ./main { play, restart }
import ./report { Notes }
import ./reports

with scenarios, test_tabs

// Cy has reported on the soup, and has been asked about the salt. Returns her and its id.
fn asked_about_salt() -> (TestClient, Text) {
  (cy, id) = claimed_soup()
  report_on(cy, id, "It curdled at step 2.", 30, :failed)
  ask(cy, id, "Did you use salt?")
  (cy, id)
}

const salt = "The editor asked: Did you use salt?"

test "an answer leaves the report's words as they were, and each stays with its question" {
  play(() => {
    ((cy, id), editor) = (asked_about_salt(), signed_in("admin"))
    hers = cy.open_tab("/recipes/{id}")
    expect hers.value("Your answer") == ""
    answer_on(hers, "Yes, I did.")
    ask(cy, id, "Which pan?")
    expect becomes_true(15s, () => hers.is_visible("The editor asked: Which pan?"))
    expect hers.value("Your answer") == ""
    expect conversation(hers) == [salt, "Answer: Yes, I did.", "The editor asked: Which pan?"]
    hers.type("Minutes it took you", "45")
    answer_on(hers, "A thin one.")

    whole: List<Text> = [
      "It curdled at step 2.",
      salt,
      "Answer: Yes, I did.",
      "The editor asked: Which pan?",
      "Answer: A thin one.",
    ]
    expect conversation(hers) == whole and conversation(editor.open_tab("/reports")) == whole
    if each(false, true) {
      accept(cy, id)
      restart()
    }

    for client in [cy, editor] {
      tab = client.open_tab("/recipes/{id}")
      expect conversation(tab) == whole and tab.is_visible("Took 45 min (30 min under)")
    }
  })
}

test "a question that's waiting when its report is accepted is shown with no answer" {
  play(() => {
    (cy, id) = claimed_soup()
    report_on(cy, id, "It curdled.")
    ask(cy, id, "Did you use salt?")
    answer_question(cy, id, "Yes.")
    ask(cy, id, "Which pan?")
    accept(cy, id)
    for client in [cy, signed_in("admin")] {
      tab = client.open_tab("/recipes/{id}")
      expect tab.texts(css(".stage")) == ["Accepted"] and tab.count(css("textarea")) == 0
      expect conversation(tab)
        == ["It curdled.", salt, "Answer: Yes.", "The editor asked: Which pan?"]
    }
  })
}

test "an answer has to have from 1 to 4,000 characters" {
  play(() => {
    (cy, id) = asked_about_salt()
    tab = cy.open_tab("/recipes/{id}")
    answer_on(tab, each("", " ", "é".repeat(4_001)))
    expect tab.count(css(".field-error")) == 1
    expect cy.send(answering(place_of(cy, id), none)) fails e
      and e.message == "Answer the question first."
    expect place_of(cy, id).stage is :sent_back

    answer_on(tab, "é".repeat(4_000))
    expect place_of(cy, id).stage is :in_review
  })
}

test "only an answer brings a report back, and only while a question is waiting" {
  play(() => {
    (cy, id) = asked_about_salt()
    assignment = place_of(cy, id)
    expect cy.send(
      Server.reports.send(id, 1, Edit.of(assignment.findings, assignment.findings))
    ) fails e and e.message == "You've already sent your report."

    _ = cy.send(answering(assignment, "Yes, I did."))
    expect cy.send(answering(assignment, "No.")) fails e
      and e.message == "No question is waiting for your answer."
  })
}

test "an answer is saved once whatever the network does, and the next question's box is empty" {
  play(() => {
    (cy, id) = asked_about_salt()
    tab = cy.open_tab("/recipes/{id}")
    tab.set_network(each(:ok, :lost_reply(1), :repeat(5s)))
    answer_on(tab, "Yes, I did.")
    ask(cy, id, "Did you use salt?")
    wait(45s)
    if each(false, true) { tab.reload() }
    expect conversation(tab) == [salt, "Answer: Yes, I did.", salt]
      and tab.value("Your answer") == ""
  })
}

test "a decision from before an answer is refused, and freeing the place deletes the answers" {
  play(() => {
    ((cy, id), editor) = (asked_about_salt(), signed_in("admin"))
    answer_question(cy, id, "Yes, I did.")
    stale = seen_now(cy, id)
    ask(cy, id, "Sure?")
    answer_question(cy, id, "No.")
    expect editor.send(Server.reports.accept(stale)) fails e and e.code == "changed_elsewhere"

    ask(cy, id, "Which pan?")
    give_back(cy, id)
    expect stored_rows("reports").is_empty()
    cy.send(claiming(id))
    report_on(cy, id, "It was fine.")
    expect conversation(cy.open_tab("/recipes/{id}")) == ["It was fine."]
  })
}

test "a report can be accepted after more questions and answers than one request could hold" {
  set_time_limit(5m)
  play(() => {
    ((cy, id), editor) = (claimed_soup(), signed_in("admin"))
    longest = Notes.of("🍳".repeat(4_000)) else panic("it fits")
    report_on(cy, id, longest)
    var assignment = place_of(cy, id)
    for _ in 0..64 {
      editor.send(Server.reports.send_back(Seen.of(assignment), longest))
      _ = cy.send(
        answering(
          Assignment { ..assignment, stage: :sent_back, question: unanswered(longest) },
          longest,
        )
      )
      assignment = place_of(cy, id)
    }

    editor.send(Server.reports.accept(Seen.of(assignment)))
    expect cy.send(Server.claims.mine())[0].answered.size == 64
  })
}

// ## A question that's replaced

const step_2 = "The editor asked: Did you skip step 2?"

test "an answer to a question that has been replaced is refused, and she can then send another" {
  play(() => {
    ((cy, id), moment) = (asked_about_salt(), each("on its way", "at once", "a minute later"))
    tab = cy.open_tab("/recipes/{id}")
    tab.type("Your answer", "Yes, I did.")
    if moment == "on its way" {
      tab.set_network(:late_request(2s))
      tab.click("Send my answer")
    }

    ask(cy, id, "Did you skip step 2?")
    if moment == "a minute later" { wait(1m) }
    if moment == "on its way" { wait(5s) } else { tab.click("Send my answer") }
    expect place_of(cy, id).stage == :sent_back
    expect tab.texts(css(".field-error")) == [
      "Your answer wasn't sent, since the editor has replaced the question. The new one is: Did you skip step 2?",
    ]
    expect conversation(tab) == [step_2] and tab.value("Your answer") == "Yes, I did."

    tab.set_network(:ok)
    answer_on(tab, "No.")
    expect conversation(signed_in("admin").open_tab("/reports"))
      == ["It curdled at step 2.", step_2, "Answer: No."]
  })
}

type Event = types | clears | replaced | hears | reloads | comes_back | sends
type Events = List<Event> where it.size <= 12

// An answer is written for the question that was showing when it was begun, until a refusal gives
// her another.
test "whatever happens as she writes, an answer is taken just if its question is still waiting" (
  events: Events,
) {
  set_time_limit(5m)
  play(() => {
    (cy, id) = asked_about_salt()
    tab = cy.open_tab("/recipes/{id}")
    var waiting = Text("Did you use salt?"), written_for: Text? = none
    for number, event in [Event.types] + events + [:types, :sends, :sends] {
      match event {
        :types => {
          if written_for is none {
            written_for = conversation(tab)[0].replace("The editor asked: ", "")
          }

          tab.type("Your answer", "Answer {number}.")
        }
        :clears => {
          tab.type("Your answer", "")
          written_for = none
        }
        :replaced => {
          waiting = "Is it \{question\} {number}?"
          ask(cy, id, Notes.of(waiting) else panic("it's short"))
        }
        :hears => wait(20s)
        :reloads => tab.reload()
        :comes_back => for label in ["Board", "Soup"] { tab.click(label) }
        :sends => {
          tab.click("Send my answer")
          answered = cy.send(Server.claims.mine())[0].answered
          if written_for == waiting {
            expect answered.map(it => Text(it.question)) == [waiting]
            return
          }

          expect answered == []
          if written_for is not none {
            expect tab.has_text(css(".field-error"), waiting)
            written_for = waiting
            wait(2s)  // A quicker press is taken for a double click.
          }
        }
      }
    }

    panic("her last try should have been taken")
  })
}

test "the second press of a double click doesn't send an answer that the first had refused" {
  play(() => {
    (cy, id) = asked_about_salt()
    tab = cy.open_tab("/recipes/{id}")
    tab.type("Your answer", "Yes, I did.")
    ask(cy, id, "Did you skip step 2?")
    wait(20s)
    tab.double_click("Send my answer")
    wait(5s)
    expect place_of(cy, id).stage == :sent_back
  })
}

test "she can answer a new question after one refusal, however long or oddly spaced it is" {
  play(() => {
    (cy, id) = asked_about_salt()
    tab = cy.open_tab("/recipes/{id}")
    tab.type("Your answer", "Yes, I did.")
    question = each(Text(" Which\r\n\n  <pan>?\t\n"), "🍳".repeat(4_000))
    ask(cy, id, Notes.of(question) else panic("it fits"))
    wait(each(0s, 1m))
    tab.click("Send my answer")
    if each(false, true) { tab.reload() }
    answer_on(tab, "No.")
    expect cy.send(Server.claims.mine())[0].answered.map(it => "{it.question}{it.answer}")
      == ["{question}No."]
  })
}

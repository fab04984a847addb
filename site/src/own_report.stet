// A tester's own report on a recipe, which is a form while it's their turn.
import drafts
import editing { Draft }
import widgets/toasts
import ../../share/replaced_question
import ../../src/claims { Assignment, Card }
import ../../src/report { Findings, Outcome }
import ../../src/reports { Answer }
import ./layout { Field, TextBox }
import ./report_parts { Questions, ReportText, StageBadge, outcome_label }

pub view OwnReport(card: Card) {
  assignment = card.assignment

  <div id="report-{assignment.round}" class="card stack">
    <div class="row"><h2>"Your report"</h2><StageBadge assignment={assignment}/></div>
    match assignment.stage {
      :cooking => <ReportForm assignment={assignment}/>
      :sent_back => {
        <Questions card={card}/>
        <AnswerForm assignment={assignment}/>
      }
      :in_review | :accepted | :paid => {
        <ReportText assignment={assignment}/>
        <Questions card={card}/>
      }
    }
  </div>
}

view ReportForm(assignment: Assignment) {
  var draft = Draft.of(assignment.findings)

  <form
    edits={edit @draft}
    key={assignment.recipe_id}
    on.submit={
      await Server.reports.send(assignment.recipe_id, assignment.round, form)
      toasts.show("Thank you. Your report is with the editor.", kind: :success)
    }
  >
    <FindingsFields findings={edit @draft}/>
    // Round 1's has the name that drafts had before there were rounds.
    <drafts.Autosave
      name={if assignment.round == 1 { "report" } else { "report on round {assignment.round}" }}
    />
    <div class="row">
      <button class="primary">"Send my report"</button>
      <small>"You can't change it afterward, unless the editor asks a question."</small>
    </div>
  </form>
}

// An answer is for the question that was showing when it was begun, until a refusal has shown the
// tester another. That's kept in the draft, so that it comes back with their typing after a reload.
view AnswerForm(assignment: Assignment) {
  var draft = Draft.of(Answer { findings: assignment.findings })

  fn note_question(typed: Str) {
    if typed.is_blank() {
      @draft.question.set(none)
    } else if @draft.question.value() is none {
      @draft.question.set(assignment.question?.words)
    }
  }

  <form
    edits={edit @draft}
    key={assignment.recipe_id}
    on.submit={
      await Server.reports.answer(assignment.recipe_id, assignment.round, form) catch error {
        if replaced_question.named_in(error.message) is some(question) {
          @draft.question.set(question)
        }

        fail error
      }

      form.reset()  // The next question may have come already.
      toasts.show("Thank you. Your answer is with the editor.", kind: :success)
    }
  >
    <TextBox
      label="Your answer"
      value={edit @draft.words}
      on.input={note_question(value)}
      required
    />
    <h3>"Correct your report, if you need to"</h3>
    <FindingsFields findings={edit @draft.findings}/>
    <drafts.Autosave name="answer on round {assignment.round}"/>
    <div class="row">
      <button class="primary">"Send my answer"</button>
      <small>"You can't change it afterward."</small>
    </div>
  </form>
}

view FindingsFields(edit findings: Draft<Findings?>) {
  <fieldset>
    <legend>"How did it turn out?"</legend>
    <div class="tiles">
      for outcome in Outcome.all {
        <label class="tile">
          <input type="radio" value={outcome.name} checked={edit @findings.outcome}/>
          <span class="beside-button">{outcome_label(outcome)}</span>
        </label>
      }
    </div>
  </fieldset>
  <Field label="Minutes it took you" type="number" value={edit @findings.minutes} required/>
  <TextBox
    label="What happened?"
    placeholder="What was unclear, what you changed, and how your stove behaved"
    value={edit @findings.notes}
    required
  />
}

// A tester's own report on a recipe, which is a form while it's their turn.
import drafts
import editing { Draft }
import widgets/toasts
import ../../src/claims { Assignment }
import ../../src/report { Outcome }
import ../../src/reports
import ./layout { Field, TextBox }
import ./report_parts { Question, ReportText, StageBadge, outcome_label }

pub view OwnReport(held: Assignment) {
  <div id="report-{held.round}" class="card stack">
    <div class="row"><h2>"Your report"</h2><StageBadge held={held}/></div>
    <Question held={held}/>
    if held.stage.is_testers_turn() { <ReportForm held={held}/> } else { <ReportText held={held}/> }
  </div>
}

view ReportForm(held: Assignment) {
  var draft = Draft.of(held.findings)

  <form
    edits={edit @draft}
    key={held.recipe_id}
    on.submit={
      await Server.reports.send(held.recipe_id, held.round, form)
      toasts.show("Thank you. Your report is with the editor.", kind: :success)
    }
  >
    <fieldset>
      <legend>"How did it turn out?"</legend>
      <div class="tiles">
        for outcome in Outcome.all {
          <label class="tile">
            <input type="radio" value={outcome.name} checked={edit @draft.outcome}/>
            {outcome_label(outcome)}
          </label>
        }
      </div>
    </fieldset>
    <Field label="Minutes it took you" type="number" value={edit @draft.minutes} required/>
    <TextBox
      label="What happened?"
      placeholder="What was unclear, what you changed, and how your stove behaved"
      value={edit @draft.notes}
      required
    />
    // Round 1's has the name that drafts had before there were rounds.
    <drafts.Autosave
      name={if held.round == 1 { "report" } else { "report on round {held.round}" }}
    />
    <div class="row">
      <button class="primary">"Send my report"</button>
      <small>"You can't change it afterward, unless the editor asks a question."</small>
    </div>
  </form>
}

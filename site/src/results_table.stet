// Compares a recipe's rounds for an editor, by what each kind of kitchen's accepted reports said.
import fields
import extra/data_table { column }
import ../../share/kitchen { Kitchen, Stove }
import ../../src/claims { Assignment, Card }
import ../../src/recipes { Listing }
import ../../src/report { Outcome }
import ./report_parts { outcome_label, outcome_tone }

// One kind of kitchen in one round. `kind` is its column's field, and `outcomes` has one for each
// accepted report.
data Tally { kind: Text, is_required: Bool, outcomes: List<Outcome> }

data RoundResults { round: Int, tallies: List<Tally> }

RoundResults is fields.Fields

fn results_of(listing: Listing, testers: [Card]) -> RoundResults {
  needs = listing.brief.needs
  accepted = testers
    .map(card => card.assignment)
    .filter(
      assignment => assignment.round == listing.round and assignment.stage is :accepted | :paid
    )
  stoves = Stove.all.map(stove => Tally {
    kind: stove.name,
    is_required: needs.stoves.has(stove),
    outcomes: outcomes_from(accepted, cook => cook.stove == stove),
  })

  outcomes = outcomes_from(accepted, cook => cook.is_beginner())
  beginners = Tally { kind: "beginners", is_required: needs.wants_beginner, outcomes }
  RoundResults { round: listing.round, tallies: stoves + [beginners] }
}

fn outcomes_from(accepted: [Assignment], is_kind: fn(Kitchen) -> Bool) -> List<Outcome> {
  accepted
    .filter(assignment => is_kind(assignment.kitchen))
    .filter_map(assignment => assignment.findings?.outcome)
}

fn is_required_or_used(rows: [RoundResults], stove: Stove) -> Bool {
  rows.any(
    row => row.tallies.any(
      it => it.kind == stove.name and (it.is_required or not it.outcomes.is_empty())
    )
  )
}

fn plain_column(field: Str, label: Str) -> data_table.Column {
  column(field, label, sortable: false, cell_class: "wrap", searchable: false, has_data: false)
}

pub view ResultsTable(rounds: [Listing], testers: [Card]) {
  live rows = rounds.map(listing => results_of(listing, testers))
  live stoves = Stove.all.filter(stove => is_required_or_used(@rows, stove))
  live columns = [plain_column("name", "Round")]
    + @stoves.map(stove => plain_column(stove.name, stove.label))
    + [plain_column("beginners", "Beginners")]
  live table = data_table.table(@rows, row => "{row.round}", @columns)

  <div class="stack results">
    <h2>"Results"</h2>
    <data_table.Table table={@table} label="Accepted reports by round and kitchen">
      view cell(row, field) {
        if row.tallies.first_where(it => it.kind == field) is some(tally) {
          <Outcomes tally={tally}/>
        } else {
          "Round {row.round}"
        }
      }
    </data_table.Table>
    if @table.page_count > 1 { <data_table.Footer table={@table}/> }
  </div>
}

view Outcomes(tally: Tally) {
  if tally.outcomes.is_empty() {
    <span class="muted">
      if tally.is_required { "Not tried" } else { "–" }
    </span>
  } else {
    <ul class="outcomes">
      for outcome in Outcome.all if tally.outcomes.has(outcome) {
        <li class="status {outcome_tone(outcome)}">
          "{tally.outcomes.count(it => it == outcome)} × {outcome_label(outcome)}"
        </li>
      }
    </ul>
  }
}

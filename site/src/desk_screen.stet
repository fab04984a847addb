// Every recipe, and how its testing is going.
import icons { Icon }
import locale
import extra/data_table { DataTable, FilterOption, column }
import ../../share/round_name { RoundName }
import ../../src/desk { Overview, Progress }
import ./formats { dollars }
import ./layout { Shell, Stat }
import ./place_strip { PlaceStrip }

table progress_label(progress: Progress) -> Str {
  :draft      => "Draft"
  :recruiting => "Finding testers"
  :testing    => "Being tested"
  :stalled    => "Short of kitchens"
  :needs_work => "Needs work"
  :passed     => "Passed"
}

table progress_tone(progress: Progress) -> Literal {
  :draft      => ""
  :recruiting => "primary"
  :testing    => "hue-1"
  :stalled    => "warning"
  :needs_work => "danger"
  :passed     => "success"
}

view DeskScreen() at "/desk" in Shell {
  live rows = await Server.desk.overviews()
  live recruiting = @rows.filter(row => row.progress is :recruiting)

  <title>"All recipes"</title>
  <header>
    <h1>"All recipes"</h1>
    <a class="button primary" href="/desk/new"><Icon name={icons.plus}/>"New recipe"</a>
  </header>
  <dl class="stats">
    <Stat label="Places to fill">"{@recruiting.sum(row => row.needs.places_left(row.cooks))}"</Stat>
    <Stat label="Of those, held">"{@recruiting.sum(row => row.needs.shortfall(row.cooks))}"</Stat>
    <Stat label="Overdue reports">"{@rows.sum(row => row.overdue)}"</Stat>
    <Stat label="Fees claimed">{dollars(@rows.sum(row => row.fees))}</Stat>
  </dl>
  <RecipeTable rows={@rows}/>
}

view RecipeTable(rows: List<Overview>) {
  live stages = Progress.all.map(it => FilterOption { value: it.name, label: progress_label(it) })
  live columns = [
    column("title", "Recipe"),
    column("book", "Book", filter: true),
    column("progress", "Status", filter: true, options: @stages),
    column("places", "Places", sortable: false, searchable: false, has_data: false),
    column("accepted", "Accepted"),
    column("due", "Due"),
    column("fees", "Fees", numeric: true),
  ]
  live table = data_table.table(rows, row => row.id, @columns, default_sort: "-due")

  <DataTable table={@table} label="Recipes" empty="There are no recipes yet.">
    view cell(row, field) {
      match field {
        "title" => <a href="/recipes/{row.id}">
          {RoundName.of_latest(row.title, row.round).text()}
        </a>
        "progress" => <span class="badge {progress_tone(row.progress)}">
          {progress_label(row.progress)}
        </span>
        "places" => <div class="small-places">
          <PlaceStrip needs={row.needs} cooks={row.cooks} is_open={row.progress is :recruiting}/>
        </div>
        "accepted" => <Accepted row={row}/>
        "due" => "{locale.date(row.due)}"
        "fees" => "{dollars(row.fees)}"
        else => "{@table.cell_text(row, field)}"
      }
    }
  </DataTable>
}

view Accepted(row: Overview) {
  <span>
    "{row.accepted} of {row.cooks.size} "
    if row.overdue > 0 { <span class="badge danger">"{row.overdue} overdue"</span> }
  </span>
}

// Every test result, with the gaps upstream of it.
import fields { Fields }
import extra/data_table { column }
import ../desk
import ../navigate
import ../report/review { upstream_of }
import ../report/words
import ./gap_link { GapLink }

data Row is Fields {
  id: Int,
  item: Text,
  method: Text,
  outcome: Text,
  analyst: Text,
  page: Text,
  gaps: List<Int>,
}

pub view Results() {
  live rows = desk.case.tests().map(spot => {
    step = desk.case.step(spot)
    Row {
      id: step.id,
      item: words.item_name(desk.case.items[spot.item]),
      method: words.method(step),
      outcome: words.outcome(step),
      analyst: words.person(step.keeper),
      page: words.page(step),
      gaps: upstream_of(desk.gaps, spot),
    }
  })

  live columns = [
    column("method", "Test", also_shows: ["analyst"]),
    column("item", "Item"),
    column("outcome", "Result", cell_class: "wrap"),
    column("page", "Page"),
    column("gaps", "Gaps upstream", width: 340, numeric: false, cell_class: "wrap"),
  ]
  live table = data_table.table(@rows, row => "{row.id}", @columns, is_paged: false)

  <div class="screen">
    <hgroup>
      <h2>"Test results"</h2>
      <p>"Downstream of a gap: {@rows.count(row => not row.gaps.is_empty())} of {@rows.size}."</p>
    </hgroup>
    <div class="table-card">
      <data_table.Table table={@table} label="Test results" empty="No test has been drawn yet.">
        view cell(row, field) {
          match field {
            "method" => <div>
              <button class="link" on.click={navigate.to_step(row.id)}>{row.method}</button>
              <div class="muted">{row.analyst}</div>
            </div>
            "gaps" => <span class="links">
              for number in row.gaps { <GapLink number={number}/> }
              if row.gaps.is_empty() { <span class="status success">"None found"</span> }
            </span>
            else => "{@table.cell_text(row, field)}"
          }
        }
      </data_table.Table>
    </div>
  </div>
}

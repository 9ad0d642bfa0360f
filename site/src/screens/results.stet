// Every test result, with the gaps upstream of it, those that don't clear it, and the assumptions
// that it rests on.
import fields { Fields }
import extra/data_table { column }
import ../desk
import ../navigate
import ../report/assumptions { cited_by }
import ../report/explain { why_not_cleared }
import ../report/review { is_clear, not_cleared_by, upstream_of }
import ../report/words
import ./gap_link { AssumptionLink, GapLink }

data Row is Fields {
  id: Int,
  item: Text,
  method: Text,
  outcome: Text,
  analyst: Text,
  page: Text,
  gaps: List<Int>,
  not_cleared_by: List<Int>,
  reasons: List<Text>,  // There's one for each gap that doesn't clear it.
  is_clear: Bool,
  assumptions: List<Text>,
}

pub view Results() {
  live rows = desk.case.tests().map(spot => {
    step = desk.case.step(spot)
    doubts = not_cleared_by(desk.gaps, spot)
    Row {
      id: step.id,
      item: words.item_name(desk.case.items[spot.item]),
      method: words.method(step),
      outcome: words.outcome(step),
      analyst: words.person(step.keeper),
      page: words.page(step),
      gaps: upstream_of(desk.gaps, spot),
      not_cleared_by: doubts.map(gap => gap.number),
      reasons: doubts.map(gap => why_not_cleared(desk.case, gap.finding, spot)),
      is_clear: is_clear(desk.gaps, spot),
      assumptions: cited_by(desk.assumption_list, spot).map(assumption => assumption.letter),
    }
  })

  live not_cleared_count = @rows.count(row => not row.not_cleared_by.is_empty())
  live columns = [
    column("method", "Test", also_shows: ["analyst"]),
    column("item", "Item"),
    column("outcome", "Result", cell_class: "wrap"),
    column("page", "Page"),
    column("gaps", "Gaps", width: 340, numeric: false, cell_class: "wrap"),
  ]
  live table = data_table.table(@rows, row => "{row.id}", @columns, is_paged: false)

  <div class="screen">
    <hgroup>
      <h2>"Test results"</h2>
      <p>"Downstream of a gap: {@rows.count(row => not row.gaps.is_empty())} of {@rows.size}."</p>
      if @not_cleared_count > 0 {
        <p>"Not cleared by a gap: {@not_cleared_count} of {@rows.size}."</p>
      }
    </hgroup>
    <div class="table-card">
      <data_table.Table table={@table} label="Test results" empty="No test has been drawn yet.">
        view cell(row, field) {
          match field {
            "method" => <div>
              <button class="link" on.click={navigate.to_step(row.id)}>{row.method}</button>
              <div class="muted">{row.analyst}</div>
            </div>
            "outcome" => <div class="outcome">{row.outcome}</div>
            "gaps" => <Standing row={row}/>
            else => "{@table.cell_text(row, field)}"
          }
        }
      </data_table.Table>
    </div>
  </div>
}

view Standing(row: Row) {
  <div class="standing">
    if row.is_clear { <span class="status success">"None found"</span> }
    if not row.gaps.is_empty() {
      <span class="links">
        <span class="muted">"Downstream of"</span>
        for number in row.gaps { <GapLink number={number}/> }
      </span>
    }
    for index, number in row.not_cleared_by key number {
      <div class="not-cleared">
        <span class="links">
          <span class="status warning">"Not cleared"</span><GapLink number={number}/>
        </span>
        <small class="reason">{row.reasons[index]}</small>
      </div>
    }
    if not row.assumptions.is_empty() {
      <span class="links">
        <span class="muted">"Rests on"</span>
        for letter in row.assumptions { <AssumptionLink letter={letter}/> }
      </span>
    }
  </div>
}

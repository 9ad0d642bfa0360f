// Every box as a row, in the order of the pages, for checking against the stack of paper.
import fields { Fields }
import extra/data_table { column }
import ../desk
import ../navigate
import ../report/words
import ../rules/case { Item }
import ../rules/step { Step }

data Row is Fields {
  id: Int,
  page: Text,
  item: Text,
  kind: Text,
  when: Text,
  signers: Text,
  seals: Text,
  weights: Text,
  method: Text,
  outcome: Text,
  notes: Text,
}

fn Row.new(item: Item, step: Step) -> Row {
  Row {
    id: step.id,
    page: words.page(step),
    item: words.item_name(item),
    kind: step.kind.title,
    when: if step.kind == :portion { "" } else { words.sortable_moment(step.when) },
    signers: if step.kind == :portion { "" } else { words.signers(step) },
    seals: words.seals(step),
    weights: words.weights(step),
    method: if step.kind == :lab_test { words.method(step) } else { "" },
    outcome: if step.kind == :lab_test { words.outcome(step) } else { "" },
    notes: step.notes,
  }
}

pub view Receipts() {
  live rows = desk.case.items.flat_map(item => item.steps.map(step => Row(item, step)))
  live columns = [
    column("page", "Page"),
    column("kind", "Box"),
    column("item", "Item"),
    column("when", "When"),
    column("signers", "Signers", cell_class: "wrap", also_shows: ["notes"]),
    column("seals", "Seals", sortable: false, cell_class: "lines"),
    column("weights", "Weights", sortable: false, cell_class: "lines"),
    column("method", "Test", cell_class: "wrap", also_shows: ["outcome"]),
  ]
  live table = data_table.table(@rows, row => "{row.id}", @columns, default_sort: "page")

  <div class="screen">
    <hgroup>
      <h2>"Receipts"</h2>
      <p>"What's been copied in, page by page, to check against the originals."</p>
    </hgroup>
    <div class="table-card">
      // The search isn't part of the case, so it keeps the browser's own undo.
      <div on.keydown={event.stop_propagation()} on.beforeinput={event.stop_propagation()}>
        <data_table.Search table={@table} label="Search the receipts"/>
      </div>
      <data_table.Table table={@table} label="Receipts" empty="No box has been drawn yet.">
        view cell(row, field) {
          match field {
            "kind" => <button class="link" on.click={navigate.to_step(row.id)}>{row.kind}</button>
            "signers" => <div>{row.signers}<div class="muted">{row.notes}</div></div>
            "method" => if not row.method.is_empty() {
              <div class="test-result">"{row.method}: {row.outcome}"</div>
            }
            else => "{@table.cell_text(row, field)}"
          }
        }
      </data_table.Table>
      <data_table.Footer table={@table}/>
    </div>
  </div>
}

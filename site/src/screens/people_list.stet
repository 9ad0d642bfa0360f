// Each name on the receipts, to join with the others that stand for the same person.
import fields { Fields }
import extra/data_table { column }
import extra/text_order
import ../desk
import ../report/roster { Name, Roster }
import ../rules/typed_text { name_key }

// `person` is the name to call them by, if this one is joined to any other.
data Row is Fields { name: Text, also_typed: Text, pages: Text, person: Text? }

// A person's names come together, and include any that's joined but no longer on a receipt.
fn rows_of(roster: Roster) -> List<Row> {
  var rows = Map<Text, Row>()
  for _, on_receipt in roster.names {
    names = roster.people.names_of(on_receipt.typed[0])
    person = if names.size > 1 { roster.spellings(on_receipt.typed[0]).first() } else { none }
    for own in names.sorted_by(it => name_key(it)) {
      name = roster.names.get(name_key(own)) else Name { typed: [own] }
      rows[name_key(own)] = Row {
        name: name.typed[0],
        also_typed: name.typed[1..].join("; "),
        pages: name.pages.sorted_by(page => text_order.sort_key(page)).join(", "),
        person,
      }
    }
  }

  rows.values()
}

pub view PeopleList() {
  live rows = rows_of(Roster(desk.case))
  live columns = [
    column("name", "Name", cell_class: "wrap", also_shows: ["also_typed"]),
    column("pages", "Pages", sortable: false, cell_class: "wrap"),
    column("person", "Joined as", cell_class: "wrap"),
  ]
  live table = data_table.table(@rows, row => name_key(row.name), @columns, selectable: true)
  live ticked = @rows.filter(row => @table.selected.has(name_key(row.name))).map(row => row.name)

  fn join_ticked() {
    names = copy @ticked
    desk.change(case => for name in names { case.people.join(names[0], name) })
    @table.clear_selection()
  }

  <div class="screen">
    <hgroup>
      <h2>"People"</h2>
      <p>
        "Tick the names that are one person, and join them. "
        "Any gap that this closes is listed as an assumption."
      </p>
    </hgroup>
    <div class="table-card">
      <div class="row">
        <button class="primary" disabled={@ticked.size < 2} on.click={join_ticked()}>
          "Join as one person"
        </button>
      </div>
      <data_table.Table table={@table} label="People" empty="No receipt names anyone yet.">
        view cell(row, field) {
          match field {
            "name" => <div>
              <span class="name">{row.name}</span>
              if not row.also_typed.is_empty() {
                <div class="muted">"Also typed {row.also_typed}"</div>
              }
            </div>
            "pages" => if row.pages.is_empty() {
              <span class="muted">"No longer on a receipt"</span>
            } else {
              {row.pages}
            }
            else => <Joining row={row}/>
          }
        }
      </data_table.Table>
      <data_table.Footer table={@table}/>
    </div>
  </div>
}

view Joining(row: Row) {
  person = row.person else return

  <div class="joining">
    <span class="person">{person}</span>
    if person != row.name and not row.pages.is_empty() {
      <button
        class="small"
        aria-label="Use this name: {row.name}"
        on.click={desk.change(case => case.people.call_by(row.name))}
      >
        "Use this name"
      </button>
    }
    <button
      class="small"
      aria-label="Take out {row.name}"
      on.click={desk.change(case => case.people.take_out(row.name))}
    >
      "Take out"
    </button>
  </div>
}

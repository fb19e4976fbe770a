// The board's tables of manuscripts, to search, filter and sort.
import extra/data_table { column, DataTable, FilterOption }
import ../../src/board { Board }
import ../../src/progress { Verdict }
import ./parts { Meter }
import ./wording

pub view OpenTable(current: Board) {
  live verdicts =
    Verdict.all.map(it => FilterOption { value: it.name, label: wording.verdict_label(it) })
  live columns = [
    column("title", "Title", cell_class: "wrap"),
    column("reference", "Reference"),
    column("reviews", "Reviews", has_data: false),
    column("expected_on", "Outlook", searchable: false),
    column("verdict", "Status", options: @verdicts),
  ]
  live table = data_table.table(current.rows, row => row.id, @columns)

  <DataTable
    table={@table}
    label="In review"
    empty="No manuscripts are in review. Record one to begin."
  >
    view cell(row, field) {
      match field {
        "title" => <a class="row-link" href="/manuscripts/{row.id}">{row.title}</a>
        "reference" => <span class="muted">{row.reference}</span>
        "reviews" => <Meter needed={row.needed} received={row.received} promised={row.promised}/>
        "expected_on" => if row.expected_on is some(date) {
          {wording.day(date, current.today)}
        } else {
          <span class="muted">
            if row.verdict is :ready { "All in" } else { "No date" }
          </span>
        }
        else => <span class="badge {wording.verdict_tone(row.verdict)}">
          {wording.verdict_label(row.verdict)}
        </span>
      }
    }
  </DataTable>
}

pub view ClosedTable() {
  live rows = Server.board.closed()
  live columns = [column("title", "Title", cell_class: "wrap"), column("reference", "Reference")]
  live table = data_table.table(@rows, row => row.id, @columns)

  <DataTable table={@table} label="Closed" empty="No manuscripts have been closed.">
    view cell(row, field) {
      match field {
        "title" => <a class="row-link" href="/manuscripts/{row.id}">{row.title}</a>
        else => <span class="muted">{row.reference}</span>
      }
    }
  </DataTable>
}

// The register of published amendments.
import fields
import extra/data_table { DataTable, FilterOption }
import ./badges { BeingCorrectedBadge, StatusBadge, being_corrected_label, status_label }
import ../../share/dates { written }
import ../../src/amendments { Status, Summary }
import ./layout { Shell }

// The table only searches a row's fields, so whatever else a cell shows has a field here.
data Row { summary: Summary, date: Text, mark: Text? }

Row is fields.Fields

fn Row.new(summary: Summary) -> Row {
  Row {
    summary,
    date: written(summary.starts_on),
    mark: if summary.is_being_corrected { being_corrected_label } else { none },
  }
}

view AmendmentsScreen() at "/amendments" in Shell {
  live register = await Server.amendments.list()
  live statuses =
    Status.all.map(status => FilterOption { value: status.name, label: status_label(status) })
  live columns = [
    data_table.column("summary.number", "No.", width: 80),
    data_table.column("summary.title", "Amendment", cell_class: "wrap card-top", also_shows: [
      "mark",
    ]),
    data_table.column("summary.sections", "Sections", sortable: false, width: 220),
    data_table.column("summary.starts_on", "Starts", also_shows: ["date"]),
    data_table.column("summary.status", "Status", options: @statuses),
  ]
  live rows = @register.map(summary => Row(summary))
  live table = data_table.table(
    @rows,
    row => "{row.summary.number}",
    @columns,
    default_sort: "-summary.starts_on",
  )

  <title>"Amendments"</title>
  <main class="flow">
    <hgroup>
      <h1>"Amendments"</h1>
      <p>
        "Everything that has been published. Amendments apply in order of their starting dates."
      </p>
    </hgroup>
    <DataTable table={@table} label="Amendments" empty="There are no amendments to read yet.">
      view cell(row, field) {
        match field {
          "summary.title" => <span>
            <a class="row-link" href="/amendments/{row.summary.number}">{row.summary.title}</a>
            if row.mark is not none { " "<BeingCorrectedBadge/> }
          </span>
          "summary.starts_on" => "{row.date}"
          "summary.status" => <StatusBadge status={row.summary.status}/>
          else => "{@table.cell_text(row, field)}"
        }
      }
    </DataTable>
  </main>
}

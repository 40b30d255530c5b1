// The register of published amendments.
import extra/data_table { DataTable, FilterOption }
import ./badges { BeingCorrectedBadge, StatusBadge, status_label }
import ../../share/dates { written }
import ../../src/amendments { Status }
import ./layout { Shell }

view AmendmentsScreen() at "/amendments" in Shell {
  live register = await Server.amendments.list()
  live statuses =
    Status.all.map(status => FilterOption { value: status.name, label: status_label(status) })
  live columns = [
    data_table.column("number", "No.", width: 80),
    data_table.column("title", "Amendment", cell_class: "wrap card-top"),
    data_table.column("sections", "Sections", sortable: false, width: 220),
    data_table.column("starts_on", "Starts"),
    data_table.column("status", "Status", options: @statuses),
  ]
  live table =
    data_table.table(@register, row => "{row.number}", @columns, default_sort: "-starts_on")

  <title>"Amendments"</title>
  <main class="flow">
    <hgroup>
      <h1>"Amendments"</h1>
      <p>
        "Everything that has been published. Amendments apply in order of their starting dates."
      </p>
    </hgroup>
    <DataTable table={@table} label="Amendments" empty="There are no amendments to read yet.">
      view cell(row, field) {
        match field {
          "title" => <span>
            <a class="row-link" href="/amendments/{row.number}">{row.title}</a>
            if row.is_being_corrected { " "<BeingCorrectedBadge/> }
          </span>
          "starts_on" => "{written(row.starts_on)}"
          "status" => <StatusBadge status={row.status}/>
          else => "{@table.cell_text(row, field)}"
        }
      }
    </DataTable>
  </main>
}

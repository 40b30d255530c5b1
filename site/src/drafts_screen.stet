// The desk's list of drafts, with how each would fare if it were published now.
import router
import extra/data_table { DataTable, FilterOption }
import ../../share/batches { count_rule, is_allowed_count }
import ../../src/account
import ./details_dialogs { NewDraftDialog }
import ../../share/dates { written }
import ../../src/drafts { ListedDraft }
import ../../src/records { Stage }
import ./badges { StageBadge, stage_label, verdict_label, verdict_tone }
import ./layout { Shell }
import ./together_screen { address_of_drafts }

view DraftsScreen() at "/drafts" in Shell {
  live listed = await Server.drafts.list()
  live me = await Server.account.me()
  var is_starting = false

  <title>"Drafts"</title>
  <main class="flow">
    <header>
      <hgroup>
        <h1>"Drafts"</h1>
        <p>"Each is checked again whenever anything changes. Architects can't see them."</p>
      </hgroup>
      if @me.may_write_drafts {
        <button class="primary" on.click={@is_starting = true}>"New draft"</button>
      }
    </header>
    if @is_starting { <NewDraftDialog on.close={@is_starting = false}/> }
    <DraftsTable listed={@listed} may_decide={@me.may_decide}/>
  </main>
}

view DraftsTable(listed: List<ListedDraft>, may_decide: Bool) {
  live stages =
    Stage.all.map(stage => FilterOption { value: stage.name, label: stage_label(stage) })
  live columns = [
    data_table.column("title", "Draft", cell_class: "wrap"),
    data_table.column("sections", "Sections", sortable: false, width: 160),
    data_table.column("starts_on", "Starts"),
    data_table.column("stage", "Stage", options: @stages),
    data_table.column("verdict", "Check"),
  ]
  live table = data_table.table(
    listed,
    row => row.id,
    @columns,
    default_sort: "starts_on",
    selectable: may_decide,
  )

  <DataTable table={@table} label="Drafts" empty="There are no drafts on the desk.">
    view buttons() {
      if may_decide { <TogetherButton chosen={@table.selected_rows()}/> }
    }
    view cell(row, field) {
      match field {
        "title" => <span>
          <a class="row-link" href="/drafts/{row.id}">{row.title}</a>
          if row.corrects is some(number) { " "<span class="badge">"Corrects No. {number}"</span> }
        </span>
        "starts_on" => "{written(row.starts_on)}"
        "stage" => <StageBadge stage={row.stage}/>
        "verdict" => <div class="checks">
          <span class="status {verdict_tone(row.verdict)}">{verdict_label(row.verdict)}</span>
          if row.has_clash {
            <span class="status warning">"Clashes with another draft"</span>
          }
        </div>
        else => "{@table.cell_text(row, field)}"
      }
    }
  </DataTable>
}

view TogetherButton(chosen: List<ListedDraft>) {
  live is_ready = is_allowed_count(chosen.size) and chosen.all(row => row.stage is :submitted)

  if not @is_ready { <small class="muted">{count_rule}</small> }
  <button
    disabled={not @is_ready}
    on.click={router.push(address_of_drafts(chosen.map(row => row.id)))}
  >
    "Publish together…"
  </button>
}

// The desk's list of drafts, with how each would fare if it were published now.
import fields
import router
import extra/data_table { DataTable, FilterOption }
import ../../share/batches { count_rule, is_allowed_count }
import ../../src/account
import ./details_dialogs { NewDraftDialog }
import ../../share/dates { written }
import ../../src/drafts { ListedDraft }
import ../../src/records { Stage }
import ./badges { StageBadge, stage_label, verdict_label, verdict_tone }
import ./layout { Shell }
import ./together_screen { address_of_drafts }

view DraftsScreen() at "/drafts" in Shell {
  live listed = await Server.drafts.list()
  live me = await Server.account.me()
  var is_starting = false

  <title>"Drafts"</title>
  <main class="flow">
    <header>
      <hgroup>
        <h1>"Drafts"</h1>
        <p>"Each is checked again whenever anything changes. Architects can't see them."</p>
      </hgroup>
      if @me.may_write_drafts {
        <button class="primary" on.click={@is_starting = true}>"New draft"</button>
      }
    </header>
    if @is_starting { <NewDraftDialog on.close={@is_starting = false}/> }
    <DraftsTable listed={@listed} may_decide={@me.may_decide}/>
  </main>
}

// The table only searches a row's fields, so whatever else a cell shows has a field here.
data Row { draft: ListedDraft, corrects: Text?, date: Text, check: Text, clash: Text? }

Row is fields.Fields

fn Row.new(draft: ListedDraft) -> Row {
  Row {
    draft,
    corrects: draft.corrects.map(number => Text("Corrects No. {number}")),
    date: written(draft.starts_on),
    check: verdict_label(draft.verdict),
    clash: if draft.has_clash { "Clashes with another draft" } else { none },
  }
}

view DraftsTable(listed: List<ListedDraft>, may_decide: Bool) {
  live stages =
    Stage.all.map(stage => FilterOption { value: stage.name, label: stage_label(stage) })
  live columns = [
    data_table.column("draft.title", "Draft", cell_class: "wrap", also_shows: ["corrects"]),
    data_table.column("draft.sections", "Sections", sortable: false, width: 160),
    data_table.column("draft.starts_on", "Starts", also_shows: ["date"]),
    data_table.column("draft.stage", "Stage", options: @stages),
    data_table.column("draft.verdict", "Check", searchable: false, also_shows: ["check", "clash"]),
  ]
  live rows = listed.map(draft => Row(draft))
  live table = data_table.table(
    @rows,
    row => row.draft.id,
    @columns,
    default_sort: "draft.starts_on",
    selectable: may_decide,
  )

  <DataTable table={@table} label="Drafts" empty="There are no drafts on the desk.">
    view buttons() {
      if may_decide {
        <TogetherButton chosen={@table.selected_rows().map(row => row.draft)}/>
      }
    }
    view cell(row, field) {
      match field {
        "draft.title" => <span>
          <a class="row-link" href="/drafts/{row.draft.id}">{row.draft.title}</a>
          if row.corrects is some(corrects) { " "<span class="badge">{corrects}</span> }
        </span>
        "draft.starts_on" => "{row.date}"
        "draft.stage" => <StageBadge stage={row.draft.stage}/>
        "draft.verdict" => <div class="checks">
          <span class="status {verdict_tone(row.draft.verdict)}">{row.check}</span>
          if row.clash is some(clash) { <span class="status warning">{clash}</span> }
        </div>
        else => "{@table.cell_text(row, field)}"
      }
    }
  </DataTable>
}

view TogetherButton(chosen: List<ListedDraft>) {
  live is_ready = is_allowed_count(chosen.size) and chosen.all(row => row.stage is :submitted)

  if not @is_ready { <small class="muted">{count_rule}</small> }
  <button
    disabled={not @is_ready}
    on.click={router.push(address_of_drafts(chosen.map(row => row.id)))}
  >
    "Publish together…"
  </button>
}

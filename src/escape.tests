// Escape alone never loses what a drafter or a legal officer has typed in a dialog.
import test_tabs { BrowserTab, css }
import server/scenarios { wait }
import ../share/instructions { Instruction, inserting, replacing }
import ./main { play }
import ./ward { Ward, ward_with_rules }

with scenarios, test_tabs

const question = "Discard your changes?"

test "a new section's text outlasts Escape, however often it's pressed, and can then be added" {
  play(() => {
    ward = ward_with_rules()
    id = ward.draft("Roofs", "2027-04-01", [])
    tab = ward.drafter.open_tab("/drafts/{id}")
    tab.click("Add an instruction")
    tab.click("Insert a section")
    tab.type("Text", "屋根は緑とする。")
    for _ in 0..3 {
      tab.press("escape")
      expect tab.is_visible(question)
      tab.press("escape")
      expect not tab.is_visible(question)
      expect tab.value("Text") == "屋根は緑とする。" and tab.is_focused("Text")
    }

    tab.type("New section's number", "4")
    tab.type("Heading", "Roofs")
    tab.click("Add")
    expect ward.items(id).map(item => item.instruction)
      == [inserting("4", "Roofs", "屋根は緑とする。")]
    expect tab.count(css("dialog")) == 0
  })
}

// ## Every field of every dialog

// A field, and something else to put in it. A radio button has no text.
data Entry { field: Text, text: Text? = none }

table Dialog           | opener: Str {
  new_draft            | "New draft"
  details              | "Edit details"
  new_instruction      | "Add an instruction"
  replacement          | "Edit instruction 1"
  insertion            | "Edit instruction 2"
  paste                | "Paste sections"
  returning            | "Return"
  postponing_draft     | "Postpone"
  postponing_published | "Postpone"
  withdrawing          | "Withdraw"
}

fn typing(field: Str, text: Str) -> Entry { Entry { field, text } }

fn Dialog.entries(self) -> List<Entry> {
  match self {
    :new_draft | :details => [
      typing("Title", "Signs"), typing("Starting date", "2027-05-01"), typing("Purpose", " "),
    ]
    :new_instruction => [Entry { field: "Insert a section" }, typing("Section", "9")]
    :replacement => [
      Entry { field: "Repeal a section" },
      typing("Section", "9"),
      typing("Replace these exact words", "house"),
      typing("In the section's", "heading"),
      typing("Times they occur", ""),
      typing("With", ""),
    ]
    :insertion => [
      Entry { field: "Replace words" },
      typing("New section's number", "04"),
      typing("Heading", "Tiles"),
      typing("Text", "Grey."),
    ]
    :paste => [typing("Sections", "Roofs are green.")]
    :returning | :withdrawing => [typing("Reason", "Ask first.")]
    :postponing_draft | :postponing_published => [
      typing("New starting date", "2028-04-01"),
      typing("Reason", "Late."),
    ]
  }
}

// Returns a tab on the screen that has this dialog, which isn't open yet.
fn Dialog.screen(self, ward: Ward) -> BrowserTab {
  instructions: List<Instruction> = [
    replacing("2", "shop", "store"), inserting("4", "Roofs", "Green."),
  ]
  match self {
    :new_draft => ward.drafter.open_tab("/drafts")
    :returning | :postponing_draft => {
      seen = ward.submit("Stores", "2027-04-01", instructions)
      ward.officer.open_tab("/drafts/{seen.value.id}")
    }
    :postponing_published | :withdrawing => {
      ward.publish_new("Stores", "2027-04-01", instructions)
      ward.officer.open_tab("/amendments/2")
    }
    else => ward.drafter.open_tab("/drafts/{ward.draft("Stores", "2027-04-01", instructions)}")
  }
}

fn Entry.enter(self, tab: BrowserTab) {
  if @text is some(text) { tab.type(@field, text) } else { tab.click(@field) }

  // Escape would first close the list of sections that typing has opened.
  if @field == "Section" { tab.press("tab") }
}

fn Entry.shown(self, tab: BrowserTab) -> Text {
  if @text is none { "{tab.is_checked(@field)}" } else { tab.value(@field) }
}

test "Escape asks just when a field differs, declining keeps it, and closing saves nothing" {
  set_time_limit(120s)
  play(() => {
    dialog = each(Dialog.all)
    tab = dialog.screen(ward_with_rules())
    untouched = tab.screen()
    for entry in dialog.entries() {
      tab.click(dialog.opener)
      at_first = entry.shown(tab)
      entry.enter(tab)
      entered = entry.shown(tab)
      tab.press("escape")
      expect tab.is_visible(question)
      tab.press("escape")
      expect not tab.is_visible(question) and entry.shown(tab) == entered
      tab.press("escape")
      tab.click("Keep editing")
      expect not tab.is_visible(question) and entry.shown(tab) == entered
      tab.press("escape")
      tab.click("Discard")
      expect tab.screen() == untouched and tab.is_focused(dialog.opener)

      tab.click(dialog.opener)
      expect entry.shown(tab) == at_first
      entry.enter(tab)
      tab.click("Cancel")
      expect tab.screen() == untouched

      tab.click(dialog.opener)
      expect entry.shown(tab) == at_first
      tab.press("escape")
      expect tab.screen() == untouched

      // A field that's put back as it was hasn't changed.
      if entry.text is none { continue }
      tab.click(dialog.opener)
      entry.enter(tab)
      typing(entry.field, at_first).enter(tab)
      tab.press("escape")
      expect tab.screen() == untouched
    }
  })
}

// ## Changes that are easy to miss

test "Escape asks about what was typed for another kind of instruction, though it isn't showing" {
  play(() => {
    tab = Dialog.replacement.screen(ward_with_rules())
    tab.click("Edit instruction 1")
    tab.click("Insert a section")
    has_typed = each(true, false)
    if has_typed { tab.type("Text", "A roof is green.") }
    tab.click("Replace words")
    tab.press("escape")
    expect tab.is_visible(question) == has_typed and tab.is_visible("Save") == has_typed
  })
}

test "Escape asks about a date that's only begun" {
  play(() => {
    (dialog, field) =
      each((Dialog.new_draft, "Starting date"), (Dialog.postponing_draft, "New starting date"))
    tab = dialog.screen(ward_with_rules())
    tab.click(dialog.opener)
    tab.press_in(field, "4")
    tab.press("escape")
    expect tab.is_visible(question)
  })
}

test "Escape still asks after the server has refused what was typed" {
  play(() => {
    tab = Dialog.postponing_draft.screen(ward_with_rules())
    tab.click("Postpone")
    tab.type("New starting date", "2027-03-20")
    tab.type("Reason", "Late.")
    tab.click("Postpone it")
    expect tab.has_text(css("dialog"), "Choose a date after 1 April 2027.")
    tab.press("escape")
    expect tab.is_visible(question)
  })
}

test "Escape doesn't take a colleague's change for the drafter's own, or lose theirs to it" {
  play(() => {
    ward = ward_with_rules()
    tab = Dialog.replacement.screen(ward)
    colleague = ward.drafter.open_tab(tab.address())
    tab.click("Edit instruction 1")
    has_typed = each(true, false)
    if has_typed { tab.type("With", "market") }
    colleague.click("Edit instruction 1")
    colleague.type("Replace these exact words", "house")
    colleague.click("Save")
    wait(5s)
    expect tab.value("Replace these exact words") == "house"
    tab.press("escape")
    expect tab.is_visible(question) == has_typed and tab.is_visible("Save") == has_typed
  })
}

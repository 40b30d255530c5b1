// Escape alone never loses what a drafter or a legal officer has typed in a dialog.
import test_tabs { css }
import server/scenarios
import ../share/instructions { inserting }
import ./main { play }
import ./ward { ward_with_rules }

with scenarios, test_tabs

const question = "Discard your changes?"

test "a new section's text outlasts Escape, however often it's pressed, and can then be added" {
  play(() => {
    ward = ward_with_rules()
    id = ward.draft("Roofs", "2027-04-01", [])
    tab = ward.drafter.open_tab("/drafts/{id}")
    tab.click("Add an instruction")
    tab.click("Insert a section")
    tab.type("Text", "屋根は緑とする。")
    for _ in 0..3 {
      tab.press("escape")
      expect tab.is_visible(question)
      tab.press("escape")
      expect not tab.is_visible(question)
      expect tab.value("Text") == "屋根は緑とする。" and tab.is_focused("Text")
    }

    tab.type("New section's number", "4")
    tab.type("Heading", "Roofs")
    tab.click("Add")
    expect ward.items(id).map(item => item.instruction)
      == [inserting("4", "Roofs", "屋根は緑とする。")]
    expect tab.count(css("dialog")) == 0
  })
}

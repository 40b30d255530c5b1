import test_tabs { open_tab }
import server/scenarios { anonymous }
import ./account { join_by_form }
import ./main { play }

test "the register is empty at first, and needs an account" with scenarios, test_tabs {
  play(() => {
    expect anonymous().send(Server.amendments.list()) fails e and e.kind is :signed_out
    tab = open_tab("/amendments")
    join_by_form(tab, "ann")
    expect tab.is_visible("There are no amendments to read yet.")
  })
}

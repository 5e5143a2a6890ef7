import test_tabs { open_tab }
import server/scenarios
import ./account { join_by_form }
import ./main { play }

test "a new board has no topics, and a sign-out clears every tab" with scenarios, test_tabs {
  play(() => {
    tab = open_tab("/topics")
    join_by_form(tab, "ann")
    expect tab.is_visible("There are no topics yet.")
    open_tab("/").click("Sign out")
    expect tab.is_visible("Sign in") and not tab.is_visible("There are no topics yet.")
  })
}

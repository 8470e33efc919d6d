import test_tabs { open_tab }
import server/scenarios { anonymous }
import ./account { join_by_form }
import ./main { play }

test "a newcomer finds an empty catalog, and a visitor is refused" with scenarios, test_tabs {
  play(() => {
    tab = open_tab("/")
    join_by_form(tab, "ann")
    expect tab.is_visible("The library has no cultures yet.")
    expect anonymous().send(Server.catalog.list()) fails e and e.kind is :signed_out
  })
}

import test_tabs { css }
import server/scenarios
import ./club { joined, signed_in }
import ./main { play }
import ./register

test "the keeper loads the sample collection, once" with scenarios, test_tabs {
  play(() => {
    (keeper, ann) = (signed_in("admin"), joined("ann"))
    expect ann.send(Server.samples.load()) fails e and e.kind is :forbidden
    expect not ann.open_tab("/").is_visible("Load the sample collection")

    tab = keeper.open_tab("/")
    tab.click("Load the sample collection")
    expect tab.count(css(".strain-card")) == 11
    expect keeper.send(Server.samples.load()) fails e and e.message.contains("empty catalog")
    expect ann.send(Server.register.list()).size == 49
  })
}

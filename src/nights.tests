import test_tabs
import server/scenarios { anonymous }
import ./account { joined }
import ./main { play }

with scenarios

test "a new server has no nights, and doesn't tell a visitor even that" with test_tabs {
  play(() => {
    expect joined("ann").open_tab("/").is_visible("No nights yet")
    expect anonymous().send(Server.nights.list()) fails e and e.kind is :signed_out
  })
}

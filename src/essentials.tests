import test_tabs
import server/scenarios
import ./account { joined, signed_in }
import ./main { play }

with scenarios

test "a new server's list is empty, and only staff can read it" with test_tabs {
  play(() => {
    expect signed_in("admin").open_tab("/essentials").is_visible("The list is empty.")
    expect joined("ann").send(Server.essentials.list()) fails e and e.kind is :forbidden
  })
}

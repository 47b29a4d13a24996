import test_tabs
import server/scenarios
import ./account { signed_in }
import ./main { play }

with scenarios

test "a new server's list is empty, and only staff can read it" with test_tabs {
  play(() => {
    expect signed_in("admin").open_tab("/essentials").is_visible("The list is empty.")
    expect scenarios.anonymous().send(Server.essentials.list()) fails e and e.kind is :signed_out
  })
}

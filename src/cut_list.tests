import test_tabs
import server/scenarios
import ./account { joined, signed_in }
import ./main { play }

with scenarios

test "a new farm's cut list is empty, and only for farmers" with test_tabs {
  play(() => {
    expect signed_in("admin").open_tab("/cut-list").is_visible("Your cut list is empty")
    expect joined("ann").send(Server.cut_list.sections()) fails e and e.kind is :forbidden
  })
}

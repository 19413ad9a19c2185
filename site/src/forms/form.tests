import json
import test_tabs
import ../hospital { ward }
import ../planner { open_with }

with test_tabs

// The ward is due App in an hour, so this decides whether the promise is broken.
fn taking(estimate: Minutes) -> Register { ward([("App", estimate, :unknown, "")], 60, none) }

test "every form keeps what was typed while another tab changes the page behind it" {
  (start, address, clicks, field) = each(
    (Register(), "/", "Add a system", "Name"),
    (taking(90), "/?screen=systems", "Add a system", "Name"),
    (taking(90), "/?system=App", "Edit", "Name"),
    (taking(90), "/?system=App", "Record a rehearsal", "Time taken"),
    (taking(90), "/?system=App", "Add a promise", "Back within"),
    (taking(90), "/?system=App", "Edit Ward’s promise about App", "Back within"),
    (taking(90), "/", "Add a promise", "Back within"),
    (taking(90), "/", "Broken 1, Edit Ward’s promise about App", "Back within"),
    (Register(), "/?screen=departments", "Add a department", "Name"),
    (taking(90), "/?screen=departments", "Rename Ward", "Name"),
  )
  tab = open_with(start, address: address)
  for target in clicks.split_text(", ") { tab.click(target) }
  tab.type(field, "7 h")
  for estimate in [30, 90] {
    tab.store(:local, "register", json.encode(taking(Minutes(estimate)).records()))
    expect tab.value(field) == "7 h"
  }
}

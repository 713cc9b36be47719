import test_tabs { open_tab }
import server/scenarios
import ./main { play }

test "a visitor to a new server is told that there are no lines yet" with scenarios, test_tabs {
  play(() => {
    tab = open_tab("/")
    expect tab.is_visible("No tram lines have been added yet.")
  })
}

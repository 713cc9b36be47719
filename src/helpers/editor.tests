// What a planner does in the editor.
import test_tabs { BrowserTab, css }
import ./accounts { invited }

pub fn edit_line(number: Str) -> BrowserTab {
  tab = invited("pia", :planner).0.open_tab("/planning")
  tab.click("Edit line {number}")
  tab
}

pub fn listed(tab: BrowserTab) -> List<Text> { tab.texts(css(".planned-stop .name")) }

pub fn add(tab: BrowserTab, name: Str) {
  tab.type("Next stop", name)
  tab.click("Add")
  tab.press("escape")  // The suggestions would cover the buttons.
}

pub fn move_up(tab: BrowserTab, name: Str, places: Int) {
  tab.press_in("Move {name}", "space")
  for _ in 0..places { tab.press("up") }
  tab.press("space")
}

// What a planner does in the editor.
import test_tabs { BrowserTab, css }
import ./accounts { invited }

pub fn edit_line(number: Str) -> BrowserTab {
  tab = invited("pia", :planner).0.open_tab("/planning")
  tab.click("Edit line {number}")
  tab
}

pub fn listed_stops(tab: BrowserTab) -> List<Text> { tab.texts(css(".planned-stop .name")) }

// `names` has commas between them.
pub fn add_stops(tab: BrowserTab, names: Str) {
  tab.type("Next stop", names)
  tab.click("Add")
  tab.press("escape")  // The suggestions would cover the buttons.
}

// `direction` is the arrow key, "up" or "down".
pub fn move_stop(tab: BrowserTab, name: Str, direction: Str, places: Int = 1) {
  tab.press_in("Move {name}", "space")
  for _ in 0..places { tab.press(direction) }
  tab.press("space")
}

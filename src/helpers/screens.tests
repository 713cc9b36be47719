// Opens the screens that several scenes look at, and reads them back.
import test_tabs { BrowserTab, css, open_tab }
import ./accounts { signed_in }
import ./running { stop_id }

pub fn open_stop(name: Str) -> BrowserTab { open_tab("/stops/{stop_id(name)}") }

// Reads a drawing back. T is a turning point and o another stop, or t and . if they have no trams.
// Track is = where trams run, x where it's blocked, and - where it's clear but unused.
pub fn drawing(tab: BrowserTab, number: Str) -> Text {
  stops: Text = "ol[aria-label='Stops on line {number}'] > li"
  var picture = ""
  for n in 1..=tab.count(css(stops)) {
    stop: Text = "{stops}:nth-child({n})"
    picture.add(match (has_match(tab, "{stop}.turn"), has_match(tab, "{stop}.unserved")) {
      (true, false) => "T"
      (true, true) => "t"
      (false, false) => "o"
      (false, true) => "."
    })

    if has_match(tab, "{stop} .track.running") { picture.add("=") }
    if has_match(tab, "{stop} .track.blocked") { picture.add("x") }
    if has_match(tab, "{stop} .track.unused") { picture.add("-") }
  }

  picture
}

pub fn has_match(tab: BrowserTab, selector: Str) -> Bool { tab.count(css(selector)) > 0 }

// The numbers of the lines that the board shows as disrupted.
pub fn disrupted(tab: BrowserTab) -> List<Text> {
  tab.texts(css(".line-header:has(.running) .line-badge"))
}

// A column of the history, counted from 1.
pub fn history_column(number: Int) -> List<Text> {
  signed_in("admin").open_tab("/history").texts(css("tbody td:nth-child({number})"))
}

// Opens the page, presses things on it, and reads its map.
import test_tabs { BrowserTab, css }
import server/scenarios { wait }
import ./accounts { invited }
import ./drills { Drill }

pub const phone = (390, 844)
pub const small_phone = (360, 740)
pub const laptop = (1366, 768)

// A second controller's board.
pub fn open_desk(drill: Drill) -> BrowserTab {
  invited("cora", :controller).open_tab("/nets/{drill.net}")
}

// ## Pressing

// The buttons that end a call, and what each has the log say.
pub table Button | label: Str       | logs: Str {
  record         | "Record handoff" | "was delivered by"
  not_heard      | "Not heard"      | "wasn't heard by"
  cancel         | "Cancel call"    | "was cancelled"
}

pub fn button_on(side: Str, label: Str) -> Text {
  css("[aria-label='On {side}'] button", text: label)
}

// Presses wherever the pointer was left.
pub fn press_in_place(tab: BrowserTab) {
  tab.pointer_down()
  tab.pointer_up()
  wait(2s)
}

// Leaves as little as it can above `target`, and so as much as it can of the page below it.
pub fn scroll_to_top_edge(tab: BrowserTab, target: Str) {
  tab.scroll_by(css(".net > nav"), 0.0, tab.bounding_boxes(target)[0].y - 60.0)
  wait(1s)
}

// ## The map

// Returns the stations that a line on the map starts and ends at, going by its coordinates.
pub fn ends_of(tab: BrowserTab, line: Str) -> (Text, Text) {
  path = tab.attribute(css(line), "d") else panic("it isn't a path")
  [x1, y1, _, _, x2, y2] =
    path.split(' ').list().filter_map(word => word.to_float()) else panic("it isn't one curve")
  (station_at(tab, x1, y1), station_at(tab, x2, y2))
}

fn station_at(tab: BrowserTab, x: F64, y: F64) -> Text {
  drawn = tab.texts(css(".map .call"))
  found = drawn.first_where(call_sign => {
    dot: Text = ".map [aria-label='Station {call_sign}'] circle"
    (number_in(tab, dot, "cx") - x).hypot(number_in(tab, dot, "cy") - y) < 25.0
  })

  Text(found else "nowhere")
}

fn number_in(tab: BrowserTab, selector: Str, attribute: Str) -> F64 {
  tab.attribute(css(selector), attribute)?.to_float() else panic("it isn't a number")
}

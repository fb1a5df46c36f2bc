// An operator's boxes stay under her finger, whatever the net's traffic.
import test_tabs { BrowserTab, css }
import server/scenarios { wait }
import ./busy_net { phone, press_in_place }
import ./main { play }
import ./messages { Drill }
import ./side_calls { call_on, on_550, on_580, start_line }
import ./stations

with scenarios, test_tabs

const boxes_of = ".ticks label"

fn open_radio(drill: Drill, screen: (Int, Int)) -> BrowserTab {
  radio = drill.ann.open_tab("/nets/{drill.net}")
  radio.resize(screen.0, screen.1)
  radio
}

fn heard_by_k7a(drill: Drill) -> List<Int> {
  drill.bo.send(Server.stations.roster(drill.net))[0].hears.sorted()
}

// Whether all of it is in the window, between a phone's two bars.
fn is_in_sight(tab: BrowserTab, target: Str) -> Bool {
  (shown, bottom_bar) = (tab.bounding_box(target), tab.bounding_box(css(".shell > header nav")))
  shown.y >= 52.0 and shown.y + shown.height <= bottom_bar.y
}

test "a tap ticks the station under her finger, though a message has been logged" {
  set_time_limit(2m)
  play(() => {
    drill = start_line([], size: 10, sides: [])
    radio = open_radio(drill, phone)
    expect is_in_sight(radio, "Hears K7F")
    radio.hover("Hears K7F")
    boxes = radio.bounding_boxes(css(boxes_of))
    drill.log(4, 7)
    wait(2s)
    press_in_place(radio)
    expect heard_by_k7a(drill) == [1, 5]

    for _ in 0..5 {
      drill.log(0, 3)
      wait(2s)
      expect radio.bounding_boxes(css(boxes_of)) == boxes
    }

    drill.controller.send(Server.stations.set_on_air(drill.net, 2, false))
    wait(2s)
    expect radio.bounding_boxes(css(boxes_of)) == boxes
  })
}

test "so it does on a board that she has scrolled, whose top shows the hop that's hers" {
  set_time_limit(2m)
  play(() => {
    drill = start_line([(4, 7)], size: 10)
    radio = open_radio(drill, phone)
    radio.scroll_by(css(".net > nav"), 0.0, 300.0)
    wait(1s)
    expect is_in_sight(radio, "Hears K7D")
    radio.hover("Hears K7D")
    call_on(drill, 1, to: 5, on_550)
    wait(2s)
    press_in_place(radio)
    expect heard_by_k7a(drill) == [1, 3]

    drill.log(0, 1)
    call_on(drill, 2, to: 1, on_580)
    radio.scroll_by("Hears K7D", 0.0, -300.0)
    wait(2s)
    expect radio.texts(css(".own-hop")) == ["Send message 2 to K7B now, on 146.580."]
    expect is_in_sight(radio, css(".own-hop"))
  })
}

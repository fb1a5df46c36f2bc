// An operator's boxes stay under her finger, whatever the net's traffic.
import calls { Edit }
import test_tabs { BrowserTab, css }
import server/scenarios { wait }
import ./board
import ./main { play }
import ./net { SideFrequencies, SideFrequency }
import ./stations { Link }
import ./testing/accounts { id_of, invited }
import ./testing/busy_net { expect_to_stay_put }
import ./testing/drills { Drill, on_550, on_580, on_main, start_line }
import ./testing/requests { heard_by_each }
import ./testing/screens { laptop, phone, press_in_place, scroll_to_top_edge, small_phone }

with scenarios, test_tabs

const boxes_of = ".ticks label"

fn open_radio(drill: Drill, screen: (Int, Int)) -> BrowserTab {
  radio = drill.ann.open_tab("/nets/{drill.net}")
  radio.resize(screen.0, screen.1)
  radio
}

// Whether all of it is in the window, between a phone's two bars.
fn is_in_sight(tab: BrowserTab, target: Str) -> Bool {
  (shown, bottom_bar) = (tab.bounding_box(target), tab.bounding_box(css(".shell > header nav")))
  shown.y >= 52.0 and shown.y + shown.height <= bottom_bar.y
}

test "a tap ticks the station under her finger, though a message has been logged" {
  set_time_limit(2m)
  play(() => {
    drill = start_line([], size: 10, sides: [])
    radio = open_radio(drill, phone)
    expect is_in_sight(radio, "Hears K7F")
    radio.hover("Hears K7F")
    boxes = radio.bounding_boxes(css(boxes_of))
    drill.log(4, 7)
    wait(2s)
    press_in_place(radio)
    expect heard_by_each(drill.bo, drill.net)[0] == [1, 5]

    for _ in 0..5 {
      drill.log(0, 3)
      wait(2s)
      expect radio.bounding_boxes(css(boxes_of)) == boxes
    }

    drill.controller.send(Server.stations.set_on_air(drill.net, 2, false))
    wait(2s)
    expect radio.bounding_boxes(css(boxes_of)) == boxes
  })
}

test "so it does on a board that she has scrolled, whose top shows the hop that's hers" {
  set_time_limit(2m)
  play(() => {
    drill = start_line([(4, 7)], size: 10)
    radio = open_radio(drill, phone)
    radio.scroll_by(css(".net > nav"), 0.0, 300.0)
    wait(1s)
    expect is_in_sight(radio, "Hears K7D")
    radio.hover("Hears K7D")
    drill.call(1, to: 5, on_550)
    wait(2s)
    press_in_place(radio)
    expect heard_by_each(drill.bo, drill.net)[0] == [1, 3]

    drill.log(0, 1)
    drill.call(2, to: 1, on_580)
    radio.scroll_by("Hears K7D", 0.0, -300.0)
    wait(2s)
    expect radio.texts(css(".own-hop")) == ["Send message 2 to K7B now, on 146.580."]
    expect is_in_sight(radio, css(".own-hop"))
  })
}

// ## Whatever others do

// Each place that has K7A's boxes.
type Seat = operators_board | controllers_board | stations_screen

fn take_seat(drill: Drill, seat: Seat) -> BrowserTab {
  match seat {
    :operators_board => drill.ann.open_tab("/nets/{drill.net}")
    :stations_screen => drill.ann.open_tab("/nets/{drill.net}/stations/0")
    :controllers_board => {
      cora = invited("cora", :controller)
      id = id_of(cora, "cora")
      was = copy cora.send(Server.stations.roster(drill.net))[0].link
      _ = cora.send(Server.stations.link(drill.net, 0, Edit.of(was, Link { operator_id: id })))
      cora.open_tab("/nets/{drill.net}")
    }
  }
}

test "nothing that others do moves an operator's boxes" {
  set_time_limit(15m)
  play(() => {
    (seat, screen, is_scrolled) = (each(0..Seat.all.size), each(0..3), each(false, true))
    sides: SideFrequencies = if each(false, true) { ["146.550", "146.580"] } else { [] }
    drill = start_line([(0, 3), (4, 5), (5, 0), (2, 0)], size: 6, sides: sides)

    // A long call sign is the likeliest to make her station's heading wrap.
    if is_scrolled { drill.rename(0, "K7A", "VE3/K7ABC/P") }
    (tab, (width, height)) =
      (take_seat(drill, Seat.all[seat]), [phone, small_phone, laptop][screen])
    tab.resize(width, height)
    if is_scrolled { scroll_to_top_edge(tab, css(boxes_of)) }
    expect_to_stay_put(tab, css(boxes_of), drill, seed: 3 * seat + screen)
  })
}

// Whether all that it says can be read without scrolling the page, or the notice itself.
fn can_read(tab: BrowserTab, notice: Str) -> Bool {
  (frame, words) = (tab.bounding_box(css(notice)), tab.bounding_box(css("{notice} > span")))
  is_in_sight(tab, css(notice)) and words.height <= frame.height
}

test "a phone shows her own hop and the warning of no route, without scrolling" {
  set_time_limit(5m)
  play(() => {
    (count, role) = (each(0, 4), each("Send", "Copy"))
    long =
      [550, 580, 595, 430].map(khz => SideFrequency("146.{khz} MHz, the county's north repeater"))
    drill =
      start_line([if role == "Send" { (0, 1) } else { (1, 0) }], size: 10, sides: long[..count])
    drill.rename(1, "K7B", "HOSPITAL-N1")
    tab = take_seat(drill, each(Seat.operators_board, Seat.controllers_board))
    tab.resize(small_phone.0, small_phone.1)
    drill.controller.send(Server.stations.set_on_air(drill.net, 5, false))
    drill.log(1, 9, :emergency)
    wait(2s)
    hop: Text = if role == "Send" { "Send message 1 to" } else { "Copy message 1 from" }
    expect tab.texts(css(".own-hop")) == ["{hop} HOSPITAL-N1 when the controller calls you."]
    expect can_read(tab, ".own-hop") and can_read(tab, ".alert")

    next = drill.bo.send(Server.board.of(drill.net)).next else panic("nothing is prompted")
    drill.call(1, to: next.route[1].id, next.channel)
    wait(2s)
    on: Text = if count == 0 { "" } else { ", on {long[0]}" }
    expect tab.texts(css(".own-hop")) == ["{hop} HOSPITAL-N1 now{on}."]
    expect can_read(tab, ".own-hop") and can_read(tab, ".alert")
  })
}

test "her own hop is shown only while it's hers, and names the main frequency if there are others" {
  play(() => {
    drill = start_line([(2, 3)], size: 4)
    radio = open_radio(drill, phone)
    expect radio.texts(css(".own-hop")) == ["No hop is yours to send or copy."]
    drill.log(1, 0, :emergency)
    drill.call(2, to: 0, on_main)
    wait(2s)
    expect radio.texts(css(".own-hop")) == ["Copy message 2 from K7B now, on the main frequency."]
    drill.record(2)
    drill.call(1, to: 3, on_550)
    wait(2s)
    expect radio.texts(css(".own-hop")) == ["No hop is yours to send or copy."]
  })
}

// The page, while several hops are under way.
import test_tabs { BrowserTab, css }
import server/scenarios { wait }
import ./corrections
import ./main { play }
import ./net { SideFrequency }
import ./testing/drills { Drill, call_signs, on_550, on_580, on_main, start_line }
import ./testing/requests { tick }
import ./testing/screens { button_on, ends_of, open_desk }

with scenarios, test_tabs

test "three presses of Call fill the frequencies, and everyone sees each hop's words" {
  play(() => {
    drill = start_line([(0, 2), (2, 3), (4, 5), (6, 7)])
    (desk, radio) = (open_desk(drill), drill.bo.open_tab("/nets/{drill.net}"))
    first = "“K7A and K7B, go to 146.550. K7A, pass your routine number 1 to K7B, for relay to K7C. Then both return.”"
    expect radio.texts(css(".script, .channel")) == [first, "Side frequency 146.550"]
    desk.double_click("Call")
    wait(2s)
    expect drill.under_way() == [(1, on_550)]
    for _ in 0..2 { desk.click("Call") }
    wait(2s)
    expect radio.texts(css(".channel, .side h2"))
      == ["Main frequency 146.520", "146.550", "146.580"]
    expect radio.texts(css(".script")) == [
      "“K7E, pass your routine number 3 to K7F.”",
      first,
      "“K7C and K7D, go to 146.580. K7C, pass your routine number 2 to K7D. Then both return.”",
    ]

    expect radio.texts(css(".yours")) == ["Go to 146.550 to copy this one."]
    sender = drill.ann.open_tab("/nets/{drill.net}")
    expect sender.texts(css(".yours, .holdings a"))
      == ["Go to 146.550 to send this one.", "#1 Routine for K7C"]
    expect desk.is_disabled("Call") and radio.count(css(".prompt button")) == 0

    desk.click(button_on("146.580", "Record handoff"))
    desk.click(css(".lead button", text: "Record handoff"))
    desk.click("Call")
    expect drill.under_way() == [(1, on_550), (4, on_580)]
    expect drill.receivers(2) == ["K7D"] and drill.receivers(3) == ["K7F"]

    drill.log(2, 3, :emergency)
    wait(2s)
    expect radio.texts(css(".side .outranked"))
      == List.filled(2, "Emergency message 5 is more urgent.")
  })
}

test "a message's screen shows its frequency, and the station that it waits for" {
  play(() => {
    drill = start_line([(1, 2), (0, 3), (0, 4)])
    drill.tick_both_ways(0, 7)
    drill.controller.send(Server.corrections.set_urgency(drill.seen(1), :priority))
    drill.call(1, to: 2, on_550)
    desk = drill.controller.open_tab("/nets/{drill.net}/messages/2")
    expect desk.texts(css(".waits")) == ["Waiting for K7B, which is busy."]
    desk.click("Call hop to K7B (busy)")
    expect desk.has_text(css("body"), "Message 1 is under way from K7B to K7C on 146.550.")

    desk.visit("/nets/{drill.net}/messages/3")
    expect desk.texts(css(".whereabouts p, .whereabouts button")) == [
      "4 hops to go: K7A → K7H → K7G → K7F → K7E",
      "Side frequency 146.580",
      "Call hop to K7B (busy)",
      "Call hop to K7H on 146.580",
    ]

    (is_two_way, label, line) = each(
      (true, "Call hop to K7H on 146.580", "Side frequency 146.580"),
      (false, "Call hop to K7H on the main frequency", "Main frequency 146.520"),
    )
    tick(drill.ann, drill.net, listener: 0, speaker: 7, is_heard: is_two_way)
    desk.reload()
    for target in [label, "Message 3"] { desk.click(target) }
    expect desk.texts(css(".whereabouts h2, .channel")) == ["Under way from K7A to K7H", line]
  })
}

test "the map marks every hop under way, and dashes an arrow that's only one way" {
  play(() => {
    drill = start_line([(0, 1), (3, 2), (5, 7)])
    tick(drill.controller, drill.net, listener: 5, speaker: 6, is_heard: false)
    drill.call(1, to: 1, on_550)
    drill.call(2, to: 2, on_580)
    tab = drill.bo.open_tab("/nets/{drill.net}")
    expect tab.count(css(".map .called")) == 2 and tab.count(css(".map .hop")) == 4
    for (sender, receiver) in [("K7A", "K7B"), ("K7D", "K7C")] {
      arrow: Text = ".map .called[aria-label='Under way from {sender} to {receiver}']"
      expect ends_of(tab, arrow) == (Text(sender), Text(receiver))
    }

    expect ends_of(tab, ".map .hop.one-way") == ("K7F", "K7G")
    expect tab.texts(css(".caution")) == ["K7F can't hear K7G, so won't hear the acknowledgement."]
    drill.call(3, to: 6, on_main)
    wait(2s)
    expect tab.count(css(".map .called")) == 3 and tab.count(css(".map .hop")) == 3
    expect ends_of(tab, ".map .called.one-way") == ("K7F", "K7G")
  })
}

// Five hops can be called at once, and the last has a warning. With `is_long`, the call signs and
// the frequencies are as long as they can be.
fn start_five(is_long: Bool) -> Drill {
  padding: Text = if is_long { " MHz, the county's north repeater" } else { "" }
  sides = [550, 580, 595, 430].map(khz => SideFrequency("146.{khz}{padding}"))
  drill = start_line([(0, 8), (2, 8), (4, 8), (6, 8), (9, 0)], size: 10, sides: sides)
  tick(drill.controller, drill.net, listener: 9, speaker: 8, is_heard: false)
  if is_long {
    for id, call_sign in call_signs { drill.rename(id, call_sign, "VE3/WW{call_sign}W/P") }
  }

  drill
}

fn has_room(tab: BrowserTab, container: Str) -> Bool {
  outer = tab.bounding_box(css(container))
  tab.bounding_boxes(css("{container} > *"))
    .all(line => line.y + line.height <= outer.y + outer.height + 0.5)
}

// Whether every panel has room for all that it says.
fn shows_everything(tab: BrowserTab) -> Bool {
  panels: List<Text> = [Text(".lead")] + [1, 2, 3, 4].map(at => ".prompt.side:nth-child({at})")
  panels.all(panel => has_room(tab, "{panel} .stack") and has_room(tab, "{panel} .body"))
    and not tab.overflows_horizontally(css("html"))
}

test "five hops fit a phone or a laptop, even with the longest names" {
  set_time_limit(3m)
  play(() => {
    drill = start_five(each(false, true))
    tabs = [open_desk(drill), drill.ann.open_tab("/nets/{drill.net}")]
    width = each(360, 1366)
    for tab in tabs { tab.resize(width, 700) }
    tabs[0].click("Message 1")
    expect not tabs[0].overflows_horizontally(css("html"))
    tabs[0].back()
    for _ in 0..5 {
      expect tabs.all(shows_everything)
      tabs[0].click("Call")
    }

    drill.log(0, 1, :emergency)
    wait(2s)
    expect tabs.all(
      tab => tab.count(css(".prompt.under-way .script")) == 5 and shows_everything(tab)
    )
  })
}

// What the prompt says at each stage of a hop.
import test_tabs { css }
import server/scenarios { wait }
import ./main { play }
import ./stations
import ./testing/drills { on_550, start_drill, start_line }
import ./testing/screens { open_desk }

with scenarios, test_tabs

test "a controller follows the prompt until every message is delivered" {
  play(() => {
    drill = start_drill()
    drill.log(1, 0, :routine)
    drill.log(0, 3, :priority)
    (desk, radio) =
      (drill.controller.open_tab("/nets/{drill.net}"), drill.ann.open_tab("/nets/{drill.net}"))
    for (sender, receiver) in [("K7A", "K7B"), ("K7B", "K7C"), ("K7C", "K7D"), ("K7B", "K7A")] {
      expect desk.texts(css(".hop .call")) == [sender, receiver]
        and radio.texts(css(".hop .call")) == [sender, receiver]
      expect radio.count(css(".prompt button")) == 0 and not desk.is_visible("Record handoff")
      desk.click("Call")
      wait(20s)
      expect desk.is_disabled("Call") and radio.texts(css(".prompt h2")) == ["Under way"]
      desk.click("Record handoff")
      wait(39.9s)  // The two presses take the rest of the minute.
    }

    expect radio.texts(css(".delivered small")) == ["Took 3m 20s", "Took 2m 20s"]
    expect radio.is_visible("No message is waiting.") and radio.count(css(".map .held")) == 0
    expect radio.texts(css(".delivered .where"))
      == ["Reached K7A at 9:03 AM", "Reached K7D at 9:02 AM"]
  })
}

test "a relay is told to get ready, and then that the message is coming" {
  play(() => {
    drill = start_line([(0, 2)], size: 4, sides: [])
    (radio, lines) = (drill.bo.open_tab("/nets/{drill.net}"), css(".prompt h2, .remaining, .yours"))
    expect radio.texts(lines) == [
      "Next to pass",
      "2 hops to go: K7A → K7B → K7C",
      "This one comes to you. Get ready to copy.",
    ]

    drill.call(1, to: 1)
    wait(2s)
    expect radio.texts(lines)
      == ["Under way", "It will be routed afresh from K7B.", "This one is coming to you now."]
  })
}

test "there's nothing to call while the only message waits, though a side frequency is free" {
  play(() => {
    drill = start_line([(0, 1), (1, 2)], size: 4)
    drill.call(1, to: 1, on_550)
    desk = open_desk(drill)
    expect desk.texts(css(".lead h2")) == ["Nothing to call yet"]
    expect desk.count(css(".lead button")) == 0
    expect desk.texts(css("[aria-label='On 146.580'] header > *")) == ["146.580", "Free"]
    expect desk.texts(css(".queue h2, .queue a")) == ["Waiting 1", "#2"]
  })
}

test "a closed net's board lists every message, with no warning, side panel or button" {
  play(() => {
    drill = start_line([(0, 1), (0, 2)], size: 4, sides: ["146.550"])
    drill.call(1, to: 1, on_550)
    drill.record(1)
    drill.controller.send(Server.stations.set_on_air(drill.net, 3, false))
    drill.log(2, 3, :emergency)
    desk = open_desk(drill)
    for label in ["Manage the net", "Close the net"] { desk.click(label) }
    expect desk.has_text(css("dialog"), "2 messages haven't been delivered.")
    desk.click("Close it")

    expect desk.texts(css(".prompt h2")) == ["Net closed"]
    expect desk.texts(css(".group h2, .group a"))
      == ["Left waiting 1", "#2", "No route 1", "#3", "Delivered 1", "#1"]
    expect desk.count(css(".route-warning, .prompt.side, .prompt button")) == 0
  })
}

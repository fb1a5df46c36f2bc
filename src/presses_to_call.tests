// Which hop a controller's press of "Call" calls, and when she's stopped once instead.
import test_tabs { css }
import server/scenarios { wait }
import ./corrections
import ./main { play }
import ./testing/accounts { invited }
import ./testing/drills { Drill, on_550, start_drill, start_line }
import ./testing/requests { tick }
import ./testing/screens { button_on, open_desk }

with scenarios, test_tabs

test "a double click calls a hop without ending the call, or records one hop" {
  play(() => {
    drill = start_drill()
    drill.log(0, 3)
    desk = drill.controller.open_tab("/nets/{drill.net}")
    desk.double_click("Call")
    wait(5s)
    expect drill.receivers(1) == [] and desk.texts(css(".prompt h2")) == ["Under way"]
    desk.double_click("Record handoff")
    wait(5s)
    expect drill.receivers(1) == ["K7B"] and desk.texts(css(".prompt h2")) == ["Next to pass"]
  })
}

// Both controllers meant to call the first hop. The slower one's button now stands for the second.
test "a press that follows another controller's doesn't call the next hop" {
  play(() => {
    drill = start_drill()
    drill.log(0, 3)
    desk = open_desk(drill)
    drill.call(1, to: 1)
    wait(each(0s, 3s))
    drill.record(1)
    wait(3s)
    desk.click("Call")
    expect desk.has_text(css("body"), "has changed since") and not desk.is_visible("Under way")
    desk.click("Call")
    desk.click("Record handoff")
    expect drill.receivers(1) == ["K7B", "K7C"]
  })
}

test "Call is stopped once if someone else changes its frequency, but ending her call isn't" {
  play(() => {
    drill = start_line([(0, 1), (2, 3)])
    drill.call(1, to: 1, on_550)
    desk = open_desk(drill)
    drill.record(1)
    wait(3s)
    desk.click("Call")
    expect drill.under_way() == [] and desk.has_text(css("body"), "has changed since")
    desk.click("Call")
    desk.click(button_on("146.550", "Record handoff"))
    expect drill.receivers(2) == ["K7D"]
  })
}

test "the first call after an idle prompt isn't stopped, and nor is its handoff" {
  play(() => {
    drill = start_drill()
    drill.log(0, 1)
    drill.call(1, to: 1)
    desk = open_desk(drill)
    drill.record(1)
    wait(3s)
    drill.log(1, 0)
    wait(3s)
    for label in ["Call", "Record handoff"] { desk.click(label) }
    expect drill.receivers(2) == ["K7A"]
  })
}

type Interruption = recorded | withdrawn | outranked | rerouted

// Someone else replaces the prompt to pass message 1 from K7A to K7B.
fn interrupt(drill: Drill, how: Interruption) {
  match how {
    :recorded => drill.pass(1, to: 1)
    :withdrawn => drill.ann.send(Server.corrections.withdraw(drill.seen(1)))
    :outranked => drill.log(1, 0, :emergency)
    :rerouted => tick(drill.controller, drill.net, listener: 2, speaker: 0)
  }
}

// This finds the buttons by itself, so it also covers one that's added later.
test "no button on the prompt acts on a hop that the controller didn't decide on" {
  set_time_limit(2m)
  play(() => {
    drill = start_drill()
    for (origin, destination) in [(0, 3), (2, 3)] { drill.log(origin, destination) }
    cora = invited("cora", :controller)
    labels = cora.open_tab("/nets/{drill.net}").texts(css(".prompt button"))
    label = labels[each(0..labels.size)]
    desk = cora.open_tab("/nets/{drill.net}")

    // Either her screen changes just before she presses, or her press is overtaken on its way by a
    // change to that message.
    (how, is_overtaken) = each(
      (Interruption.recorded, false),
      (Interruption.withdrawn, false),
      (Interruption.outranked, false),
      (Interruption.rerouted, false),
      (Interruption.recorded, true),
      (Interruption.withdrawn, true),
    )

    if is_overtaken {
      desk.set_network(:late_request(2s))
      desk.click(label)
    }

    interrupt(drill, how)
    expected = drill.snapshot()
    wait(3s)
    if not is_overtaken { desk.click(label) }
    wait(5s)
    expect drill.snapshot() == expected
  })
}

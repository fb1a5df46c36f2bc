// Undoing a handoff, or a press of "Not heard".
import test_server { NetworkMode }
import test_tabs { css }
import server/scenarios { wait }
import ./main { play }
import ./testing/drills { Drill, start_drill, start_line }
import ./testing/requests { heard_by_each, tick }
import ./testing/screens { open_desk }

with scenarios, test_tabs

test "Undo takes back the last handoff, unless the message has moved on since" {
  play(() => {
    drill = start_drill()
    drill.log(0, 2)
    desk = drill.controller.open_tab("/nets/{drill.net}")
    for _ in 0..2 {
      desk.click("Call")
      desk.click("Record handoff")
      wait(2s)
    }

    expect desk.is_visible("Message 1 delivered to K7C.")
      and not desk.is_visible("Message 1 passed to K7B.")
    desk.click("Undo")
    expect drill.receivers(1) == ["K7B"] and desk.texts(css(".hop .call")) == ["K7B", "K7C"]
    expect desk.texts(css(".prompt h2")) == ["Next to pass"]

    drill.log(0, 3, :priority)
    desk.reload()
    desk.click("Call")
    desk.click("Record handoff")
    expect desk.is_visible("Message 2 passed to K7B.")
    drill.pass(2, to: 2)
    desk.click("Undo")
    expect drill.receivers(2) == ["K7B", "K7C"] and desk.has_text(css("body"), "is now at K7C.")
  })
}

test "a hop that isn't heard is unticked, and the message is rerouted" {
  play(() => {
    drill = start_drill()
    tick(drill.controller, drill.net, listener: 2, speaker: 0)
    drill.log(0, 2)
    desk = drill.controller.open_tab("/nets/{drill.net}")
    desk.click("Call")
    desk.click("Not heard")
    expect desk.texts(css(".remaining")) == ["2 hops to go: K7A → K7B → K7C"]
    desk.click("Undo")
    expect desk.texts(css(".hop .call")) == ["K7A", "K7C"]
  })
}

// Emergency 1 is under way from K7A to K7B.
fn start_emergency() -> Drill {
  drill = start_line([], size: 4, sides: [])
  drill.log(0, 1, :emergency)
  drill.call(1, to: 1)
  drill
}

test "there's no Undo for Not heard if the receiver had already unticked the sender" {
  play(() => {
    (drill, is_overtaken) = (start_emergency(), each(false, true))
    desk = open_desk(drill)
    if is_overtaken {
      desk.set_network(:late_request(1s))
      desk.click("Not heard")
    }

    tick(drill.bo, drill.net, listener: 1, speaker: 0, is_heard: false)
    wait(3s)
    if not is_overtaken { desk.click("Not heard") }
    expect drill.under_way() == [] and not desk.is_visible("Undo")
    expect desk.texts(css(".alert a")) == ["Emergency message 1"]
  })
}

// K7B's tick for K7A, and K7A's for K7B.
fn set_ticks(drill: Drill, there: Bool, back: Bool) {
  tick(drill.bo, drill.net, listener: 1, speaker: 0, is_heard: there)
  tick(drill.ann, drill.net, listener: 0, speaker: 1, is_heard: back)
}

test "Undo is offered just if her press changed a tick, and puts back just that" {
  set_time_limit(3m)
  play(() => {
    drill = start_emergency()
    (at_first, later, back) = (each(false, true), each(false, true), each(false, true))
    set_ticks(drill, at_first, back)
    (desk, as_shown) = (open_desk(drill), heard_by_each(drill.bo, drill.net))

    // K7B's operator sets the tick while the press is on its way, or while its answer is.
    (trouble, is_saved_first): (NetworkMode, Bool) =
      each((:late_request(1s), false), (:lost_request(1), false), (:lost_reply(1), true))
    desk.set_network(trouble)
    desk.click("Not heard")
    set_ticks(drill, later, back)
    before_the_press = if is_saved_first { as_shown } else { heard_by_each(drill.bo, drill.net) }
    wait(4s)
    expect drill.under_way() == [] and desk.is_visible("Undo") == before_the_press[1].has(0)

    if desk.is_visible("Undo") {
      desk.click("Undo")
      expect heard_by_each(drill.bo, drill.net) == before_the_press
    }
  })
}

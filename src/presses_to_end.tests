// Which call a controller's press ends, and when she's stopped once instead.
import calls { Edit }
import test_server { every_time }
import test_tabs { BrowserTab, css }
import server/scenarios { wait }
import ./corrections
import ./main { play }
import ./net { Channel, SideFrequencies }
import ./nets
import ./stations { Link }
import ./testing/accounts { id_of }
import ./testing/drills { Drill, on_550, on_580, on_main, start_call, start_drill, start_line }
import ./testing/requests { set_frequencies, tick }
import ./testing/screens { Button, button_on, open_desk }

with scenarios, test_tabs

// ## Her own call

test "a handoff is recorded once, whatever the network does" {
  play(() => {
    drill = start_call()
    desk = drill.controller.open_tab("/nets/{drill.net}")
    desk.set_network(each(:lost_request(1), :lost_reply(1), :repeat(5s)))
    desk.click("Record handoff")
    wait(45s)
    expect drill.receivers(1) == ["K7B"]
  })
}

// The controller asked K7A to call K7B, and heard nothing. By then an emergency had been logged.
test "Not heard unticks the hop that was called, and not a more urgent one" {
  play(() => {
    drill = start_call()
    desk = open_desk(drill)
    drill.log(1, 0, :emergency)
    wait(3s)
    desk.click("Not heard")
    wait(1s)
    expect desk.texts(css(".script")) == ["“K7B, pass your emergency number 2 to K7A.”"]
    expect desk.texts(css(".reason")) == ["No station on the air hears K7A."]
  })
}

test "a controller isn't stopped from ending a call if she saw no other end" {
  play(() => {
    drill = start_drill()
    desk = open_desk(drill)
    drill.log(0, 3)
    for relay in 1..=3 {
      wait(3s)
      drill.call(1, to: relay)
      wait(3s)
      desk.click("Record handoff")
    }

    expect drill.receivers(1) == ["K7B", "K7C", "K7D"]
  })
}

// ## When someone else has ended it

test "a controller whose press is overtaken is told where the message is" {
  play(() => {
    drill = start_call()
    slow = open_desk(drill)
    slow.set_network(:late_request(2s))
    slow.click("Record handoff")
    drill.record(1)
    wait(5s)
    expect slow.has_text(css("body"), "Nothing was recorded. Message 1 is now at K7B.")
    expect drill.receivers(1) == ["K7B"]
  })
}

type Replacement = same_hop | next_hop | after_idle_prompt

// Someone else ends the call to pass message 1 from K7A to K7B, and makes another. Each step is on
// the screens for `pause`.
fn replace_call(drill: Drill, how: Replacement, pause: Duration) {
  if how is :next_hop { drill.record(1) } else { drill.cancel(1) }

  if how is :after_idle_prompt {
    drill.ann.send(Server.corrections.withdraw(drill.seen(1)))
    wait(pause)
    drill.log(0, 3)
  }

  wait(pause)
  drill.call(
    if how is :after_idle_prompt { 2 } else { 1 },
    to: if how is :next_hop { 2 } else { 1 },
  )
}

// This finds the buttons by itself, so it also covers one that's added later.
test "no button that was meant for one call ends another" {
  set_time_limit(5m)
  play(() => {
    drill = start_call()
    desk = open_desk(drill)
    labels = desk.texts(css(".prompt button:not([disabled])"))
    (label, how) = (labels[each(0..labels.size)], Replacement.all[each(0..Replacement.all.size)])

    // Her press is overtaken on its way, or her screen goes straight to the other call, or it shows
    // each step.
    (is_overtaken, pause) = each((true, 0s), (false, 0s), (false, 3s))
    if is_overtaken {
      desk.set_network(:late_request(2s))
      desk.click(label)
    }

    replace_call(drill, how, pause)
    expected = drill.snapshot()
    wait(3s)
    if not is_overtaken { desk.click(label) }
    wait(5s)
    expect drill.snapshot() == expected
    expect desk.has_text(
      css("body"),
      if is_overtaken { "That call has already ended." } else { "has changed since" },
    )

    // Now she has been told.
    desk.click(label)
    wait(5s)
    expect desk.texts(css(".prompt h2")) != ["Under way"]
  })
}

test "a controller's own presses never stop her next one" {
  play(() => {
    drill = start_call()
    desk = open_desk(drill)

    // She sees someone else end one call and make another, and ends that when she has been told.
    replace_call(drill, :next_hop, 3s)
    wait(3s)
    for label in ["Cancel call", "Cancel call", "Call", "Record handoff"] { desk.click(label) }
    expect drill.receivers(1) == ["K7B", "K7C"]

    // An emergency that's logged during her own call is no surprise by the time that she ends it.
    desk.click("Call")
    drill.log(0, 1, :emergency)
    wait(3s)
    for label in ["Record handoff", "Call", "Record handoff"] { desk.click(label) }
    expect drill.receivers(1) == ["K7B", "K7C", "K7D"] and drill.receivers(2) == ["K7B"]
  })
}

type SideReplacement = at_once | after_idle_place | after_late_press | reordered

test "a press is stopped once if another call has taken its call's place" {
  set_time_limit(3m)
  play(() => {
    drill = start_line([(0, 1), (2, 3), (4, 5), (6, 7)])
    drill.call(1, to: 1, on_550)
    drill.call(2, to: 3, on_580)
    (desk, how) = (open_desk(drill), SideReplacement.all[each(0..SideReplacement.all.size)])
    button =
      css(".side:first-child button", text: each("Record handoff", "Not heard", "Cancel call"))
    if how is :after_late_press {
      desk.set_network(:late_request(2s))
      desk.click(button)
    }

    if how is :reordered {
      _ = set_frequencies(drill.controller, drill.net, "146.520", ["146.580", "146.550"])
    } else {
      drill.record(1)
      if how is not :at_once { wait(10s) }
      drill.call(3, to: 5, on_550)
    }

    // Ending a call somewhere else doesn't show that she has noticed.
    drill.call(4, to: 7, on_main)
    wait(5s)
    desk.click(css(".lead button", text: "Record handoff"))
    wait(5s)
    desk.click(button)
    wait(5s)
    expect drill.under_way().size == 2 and desk.has_text(css("body"), "has changed since")
    desk.click(button)
    wait(5s)
    expect drill.under_way() == [if how is :reordered { (1, on_550) } else { (2, on_580) }]
  })
}

test "a double press doesn't get past being stopped" {
  play(() => {
    drill = start_line([(0, 1), (2, 3)], size: 4, sides: [])
    drill.call(1, to: 1)
    desk = open_desk(drill)
    drill.record(1)
    drill.call(2, to: 3)
    wait(3s)
    how = each("mouse", "finger", "keyboard")
    if how == "mouse" {
      desk.double_click("Record handoff")
    } else if how == "finger" {
      for _ in 0..2 { desk.tap("Record handoff") }
    } else {
      desk.focus("Record handoff")
      for _ in 0..2 { desk.press("enter") }
    }

    wait(2s)
    expect drill.under_way() == [(2, :only)]
    if how == "keyboard" { desk.press("enter") } else { desk.click("Record handoff") }
    expect drill.receivers(2) == ["K7D"]
  })
}

// ## After an edit

type Editing = net_name | main_frequency | side_frequency | call_sign | her_link

fn make_edit(drill: Drill, editing: Editing) {
  (controller, net) = (drill.controller, drill.net)
  was = controller.send(Server.nets.one(net)).summary.details
  var now = copy was
  match editing {
    :net_name => now.name = "The county's winter storm drill, on its second day"
    :main_frequency => now.frequency = "146.520 MHz, the county's north repeater"
    :side_frequency => now.side_frequencies = ["146.550", "146.580", "146.595"]
    :call_sign => drill.rename(1, "K7B", "HOSPITAL-N1")
    :her_link => {
      linking = Edit.of(Link { operator_id: none }, Link { operator_id: id_of(controller, "cora") })
      _ = controller.send(Server.stations.link(net, 3, linking))
    }
  }

  _ = controller.send(Server.nets.update(net, Edit.of(was, now)))
}

test "after the net or a station is edited, her next press to end a call is stopped once" {
  set_time_limit(3m)
  play(() => {
    drill = start_line([(0, 1), (2, 3)], size: 4)
    drill.call(1, to: 1, on_550)
    drill.call(2, to: 3, on_580)
    (desk, button) = (open_desk(drill), Button.all[each(0..Button.all.size)])
    make_edit(drill, Editing.all[each(0..Editing.all.size)])
    wait(2s)
    desk.click(button_on("146.550", button.label))
    expect drill.under_way().size == 2 and desk.has_text(css("body"), "has changed since")

    for side in ["146.550", "146.580"] {
      wait(2s)
      desk.click(button_on(side, button.label))
      expect drill.last_line().contains(button.logs)
    }

    expect drill.under_way() == []
  })
}

test "checking in a station of her own counts as an edit" {
  play(() => {
    drill = start_line([(0, 1)], size: 4, sides: [])
    drill.call(1, to: 1)
    desk = open_desk(drill)
    desk.type("Call sign", "K7Y")
    for label in ["Check in", "Record handoff"] { desk.click(label) }
    expect drill.under_way() == [(1, :only)] and desk.has_text(css("body"), "has changed since")

    wait(2s)
    desk.click("Record handoff")
    expect drill.under_way() == [] and drill.receivers(1) == ["K7B"]
  })
}

// ## When the answer to an earlier press was lost

// A net's side frequencies, and the frequency that its first routine hop goes on.
fn first_place(has_side: Bool) -> (SideFrequencies, Channel) {
  if has_side { (["146.550"], on_550) } else { ([], :only) }
}

test "after a lost answer to Call, Record handoff ends only her own call at the first press" {
  play(() => {
    ((sides, channel), is_replaced) = (first_place(each(false, true)), each(true, false))
    drill = start_line([(0, 1), (2, 3)], size: 4, sides: sides)
    desk = open_desk(drill)
    desk.set_network(:lost_reply(1))
    desk.click("Call")
    if is_replaced {
      drill.record(1)
      drill.call(2, to: 3, channel)
    }

    wait(30s)
    desk.click("Record handoff")
    if is_replaced {
      expect drill.under_way() == [(2, channel)] and desk.has_text(css("body"), "has changed since")
      wait(2s)
      desk.click("Record handoff")
    }

    expect drill.under_way() == [] and drill.receivers(1) == ["K7B"]
    expect drill.receivers(2).size == if is_replaced { 1 } else { 0 }
  })
}

// Each of these leaves her with message 1's call in mind.
type EarlierPress = call | call_from_message | end(Button) | log_a_message

type Answer = late | lost_once | after_outage | never_comes

// What another controller does before the answer has come.
type Meanwhile = nothing | calls_another_hop | calls_the_same_hop

// Returns her tab, whose press has been saved and is waiting for its answer.
fn press_unanswered(
  drill: Drill,
  channel: Channel,
  press: EarlierPress,
  answer: Answer,
) -> BrowserTab {
  if press is :end(_) | :log_a_message { drill.call(1, to: 1, channel) }
  desk = open_desk(drill)
  if press is :call_from_message { desk.click("Message 1") }
  if press is :log_a_message {
    desk.click("Log a message")
    desk.type("Sender", "K7D")
    desk.type("Addressee", "K7C")
  }

  desk.set_network(match answer {
    :late => :late_reply(5s)
    :lost_once | :after_outage => :lost_reply(1)
    :never_comes => :lost_reply(every_time)
  })

  desk.click(match press {
    :call => "Call"
    :call_from_message => css(".relay")
    :end(button) => button.label
    :log_a_message => "Log it"
  })

  if answer is :after_outage { desk.set_network(:offline) }
  desk
}

test "her first press ends the call that she had in mind, and never another" {
  set_time_limit(10m)
  play(() => {
    (sides, channel) = first_place(each(false, true))
    button = Button.all[each(0..Button.all.size)]
    earlier: EarlierPress = each(:call, :call_from_message, :end(button), :log_a_message)
    answer = Answer.all[each(0..Answer.all.size)]
    meanwhile = Meanwhile.all[each(0..Meanwhile.all.size)]
    drill = start_line([(0, 1), (2, 3)], size: 4, sides: sides)
    desk = press_unanswered(drill, channel, earlier, answer)
    if meanwhile is not :nothing {
      if earlier is not :end(_) { drill.cancel(1) }

      if meanwhile is :calls_the_same_hop and drill.receivers(1).is_empty() {
        tick(drill.bo, drill.net, listener: 1, speaker: 0)
        drill.call(1, to: 1, channel)
      } else {
        drill.call(2, to: 3, channel)
      }
    }

    wait(2m)
    desk.set_network(:ok)
    wait(10s)
    if desk.count(css("dialog")) > 0 { desk.click("Cancel") }

    // A call that's never answered leaves her on the message's screen, where none can be ended.
    if earlier is :call_from_message and answer is :never_comes {
      expect desk.address() == "/nets/{drill.net}/messages/1"
      return
    }

    if earlier is :end(_) and meanwhile is :nothing {
      expect drill.under_way() == []
      return
    }

    [hop] = drill.hops_shown() else panic("one call should be under way")

    // With no answer at all, her page can't tell her own call from a later one of the same hop.
    is_unconfirmed = answer is :never_comes and earlier is :call
    if meanwhile is not :nothing or is_unconfirmed {
      desk.click(button.label)
      wait(2s)
      expect drill.hops_shown() == [hop] and desk.has_text(css("body"), "has changed since")
    }

    if answer is :never_comes and earlier is :end(_) {
      desk.click(button.label)
      expect drill.hops_shown() == [hop]
        and desk.has_text(css("body"), "Your earlier try was saved")
    }

    desk.click(button.label)
    expect drill.under_way() == []
    expect drill.last_line().starts_with("Message {hop.message.number} ")
      and drill.last_line().contains(button.logs)
  })
}

// Which call a controller's press ends, when the answer to her earlier press was lost.
import test_server { every_time }
import test_tabs { BrowserTab, css }
import server/scenarios { wait }
import ./main { play }
import ./net { Channel, SideFrequencies }
import ./testing/drills { Drill, on_550, start_line }
import ./testing/requests { tick }
import ./testing/screens { Button, open_desk }

with scenarios, test_tabs

// A net's side frequencies, and the frequency that its first routine hop goes on.
fn first_place(has_side: Bool) -> (SideFrequencies, Channel) {
  if has_side { (["146.550"], on_550) } else { ([], :only) }
}

test "after a lost answer to Call, Record handoff ends only her own call at the first press" {
  play(() => {
    ((sides, channel), is_replaced) = (first_place(each(false, true)), each(true, false))
    drill = start_line([(0, 1), (2, 3)], size: 4, sides: sides)
    desk = open_desk(drill)
    desk.set_network(:lost_reply(1))
    desk.click("Call")
    if is_replaced {
      drill.record(1)
      drill.call(2, to: 3, channel)
    }

    wait(30s)
    desk.click("Record handoff")
    if is_replaced {
      expect drill.under_way() == [(2, channel)] and desk.has_text(css("body"), "has changed since")
      wait(2s)
      desk.click("Record handoff")
    }

    expect drill.under_way() == [] and drill.receivers(1) == ["K7B"]
    expect drill.receivers(2).size == if is_replaced { 1 } else { 0 }
  })
}

// ## Any earlier press, whatever became of its answer

// Each of these leaves her with message 1's call in mind.
type EarlierPress = call | call_from_message | end(Button) | log_a_message

type Answer = late | lost_once | after_outage | never_comes

// What another controller does before the answer has come.
type Meanwhile = nothing | calls_another_hop | calls_the_same_hop

// Returns her tab, whose press has been saved and is waiting for its answer.
fn press_unanswered(
  drill: Drill,
  channel: Channel,
  press: EarlierPress,
  answer: Answer,
) -> BrowserTab {
  if press is :end(_) | :log_a_message { drill.call(1, to: 1, channel) }
  desk = open_desk(drill)
  if press is :call_from_message { desk.click("Message 1") }
  if press is :log_a_message {
    desk.click("Log a message")
    desk.type("Sender", "K7D")
    desk.type("Addressee", "K7C")
  }

  desk.set_network(match answer {
    :late => :late_reply(5s)
    :lost_once | :after_outage => :lost_reply(1)
    :never_comes => :lost_reply(every_time)
  })

  desk.click(match press {
    :call => "Call"
    :call_from_message => css(".relay")
    :end(button) => button.label
    :log_a_message => "Log it"
  })

  if answer is :after_outage { desk.set_network(:offline) }
  desk
}

test "her first press ends the call that she had in mind, and never another" {
  set_time_limit(10m)
  play(() => {
    (sides, channel) = first_place(each(false, true))
    button = Button.all[each(0..Button.all.size)]
    earlier: EarlierPress = each(:call, :call_from_message, :end(button), :log_a_message)
    answer = Answer.all[each(0..Answer.all.size)]
    meanwhile = Meanwhile.all[each(0..Meanwhile.all.size)]
    drill = start_line([(0, 1), (2, 3)], size: 4, sides: sides)
    desk = press_unanswered(drill, channel, earlier, answer)
    if meanwhile is not :nothing {
      if earlier is not :end(_) { drill.cancel(1) }

      if meanwhile is :calls_the_same_hop and drill.receivers(1).is_empty() {
        tick(drill.bo, drill.net, listener: 1, speaker: 0)
        drill.call(1, to: 1, channel)
      } else {
        drill.call(2, to: 3, channel)
      }
    }

    wait(2m)
    desk.set_network(:ok)
    wait(10s)
    if desk.count(css("dialog")) > 0 { desk.click("Cancel") }

    // A call that's never answered leaves her on the message's screen, where none can be ended.
    if earlier is :call_from_message and answer is :never_comes {
      expect desk.address() == "/nets/{drill.net}/messages/1"
      return
    }

    if earlier is :end(_) and meanwhile is :nothing {
      expect drill.under_way() == []
      return
    }

    [hop] = drill.hops_shown() else panic("one call should be under way")

    // With no answer at all, her page can't tell her own call from a later one of the same hop.
    is_unconfirmed = answer is :never_comes and earlier is :call
    if meanwhile is not :nothing or is_unconfirmed {
      desk.click(button.label)
      wait(2s)
      expect drill.hops_shown() == [hop] and desk.has_text(css("body"), "has changed since")
    }

    if answer is :never_comes and earlier is :end(_) {
      desk.click(button.label)
      expect drill.hops_shown() == [hop]
        and desk.has_text(css("body"), "Your earlier try was saved")
    }

    desk.click(button.label)
    expect drill.under_way() == []
    expect drill.last_line().starts_with("Message {hop.message.number} ")
      and drill.last_line().contains(button.logs)
  })
}

test "a double press doesn't get past being stopped" {
  play(() => {
    drill = start_line([(0, 1), (2, 3)], size: 4, sides: [])
    drill.call(1, to: 1)
    desk = open_desk(drill)
    drill.record(1)
    drill.call(2, to: 3)
    wait(3s)
    how = each("mouse", "finger", "keyboard")
    if how == "mouse" {
      desk.double_click("Record handoff")
    } else if how == "finger" {
      for _ in 0..2 { desk.tap("Record handoff") }
    } else {
      desk.focus("Record handoff")
      for _ in 0..2 { desk.press("enter") }
    }

    wait(2s)
    expect drill.under_way() == [(2, :only)]
    if how == "keyboard" { desk.press("enter") } else { desk.click("Record handoff") }
    expect drill.receivers(2) == ["K7D"]
  })
}

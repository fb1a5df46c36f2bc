// A call's buttons stay under the controller's finger, whatever others do.
import test_tabs { BrowserTab, css }
import server/scenarios { wait }
import ../share/urgency { Urgency }
import ./corrections
import ./handoffs
import ./main { play }
import ./net { Channel, SideFrequencies, SideFrequency }
import ./stations
import ./testing/busy_net { expect_to_stay_put }
import ./testing/drills { Drill, on_550, on_580, on_main, start_line }
import ./testing/requests { add_by_voice, tick }
import ./testing/screens {
  Button, button_on, laptop, open_desk, phone, press_in_place, scroll_to_top_edge, small_phone,
}

with scenarios, test_tabs

const end_buttons = ".under-way .row > button"

fn stranded_at(drill: Drill) -> List<Text> {
  drill.board().stranded.map(it => copy it.message.holder.call_sign)
}

test "a press for Not heard isn't a handoff, though a long call sign has checked in" {
  set_time_limit(3m)
  play(() => {
    (urgency, channel) = each((Urgency.emergency, on_main), (Urgency.routine, on_550))
    drill = start_line([], size: 4, sides: ["146.550"])
    drill.log(0, 1, urgency)
    drill.call(1, to: 1, channel)
    (desk, (width, height)) = (open_desk(drill), each(phone, laptop))
    desk.resize(width, height)
    desk.hover("Not heard")
    boxes = desk.bounding_boxes(css(end_buttons))

    add_by_voice(drill.controller, drill.net, "HOSPITAL-N1")
    wait(2s)
    expect boxes.size == 3 and desk.bounding_boxes(css(end_buttons)) == boxes
    press_in_place(desk)
    expect stranded_at(drill) == ["K7A"]
  })
}

test "a press for Not heard isn't a handoff, though the sender has unticked the receiver" {
  set_time_limit(3m)
  play(() => {
    drill = start_line([], size: 4, sides: [])
    drill.log(0, 1, :emergency)
    drill.call(1, to: 1)
    (desk, (width, height)) = (open_desk(drill), each(phone, small_phone, laptop))
    desk.resize(width, height)
    desk.hover("Not heard")
    boxes = desk.bounding_boxes(css(end_buttons))

    tick(drill.ann, drill.net, listener: 0, speaker: 1, is_heard: false)
    wait(2s)
    expect desk.texts(css(".caution")) == ["K7A can't hear K7B, so won't hear the acknowledgement."]
    expect boxes.size == 3 and desk.bounding_boxes(css(end_buttons)) == boxes
    press_in_place(desk)
    expect stranded_at(drill) == ["K7A"]
  })
}

// ## Whatever others do

test "nothing that others do moves a call's buttons, or stops her press" {
  set_time_limit(10m)
  play(() => {
    places: List<(SideFrequencies, Channel)> = [
      ([], :only),
      (["146.550"], on_main),
      (["146.550", "146.580"], on_550),
    ]
    (place, screen, is_scrolled) = (each(0..places.size), each(0..3), each(false, true))
    (sides, channel) = places[place]
    drill = start_line([], size: 6, sides: sides)
    drill.log(0, 1, if channel == on_main { :emergency } else { :routine })
    drill.call(1, to: 1, channel)
    (desk, (width, height)) = (open_desk(drill), [phone, small_phone, laptop][screen])
    desk.resize(width, height)
    panel: Text = if channel == on_550 { "[aria-label='On 146.550']" } else { ".lead" }
    buttons = css("{panel} .row > button")
    if is_scrolled { scroll_to_top_edge(desk, buttons) }

    expect_to_stay_put(desk, buttons, drill, seed: 3 * place + screen, spared: 1)
    button = Button.all[(place + screen) % Button.all.size]
    desk.click(css("{panel} button", text: button.label))
    expect drill.last_line().starts_with("Message 1 ") and drill.last_line().contains(button.logs)
  })
}

test "a call's buttons stay put while others begin and end, and her first press goes through" {
  set_time_limit(3m)
  play(() => {
    drill = start_line([(0, 1), (2, 3), (4, 7), (6, 7)])
    drill.call(1, to: 1, on_550)
    drill.call(2, to: 3, on_580)
    desk = open_desk(drill)
    desk.resize(each(360, 1280), 700)
    desk.scroll_by(css(".net > nav"), 0.0, 550.0)
    wait(1s)
    buttons = css("[aria-label='On 146.580'] button")
    boxes = desk.bounding_boxes(buttons)
    expect boxes.size == 3
    for step in 0..8 {
      match step {
        0 => drill.controller.send(Server.stations.set_on_air(drill.net, 2, false))
        1 => _ = drill.controller.send(Server.handoffs.not_heard(drill.call_of(1)))
        2 => drill.call(3, to: 5, on_550)
        3 => drill.call(4, to: 7, on_main)
        4 => drill.log(4, 5, :emergency)
        5 => drill.record(4)
        6 => drill.record(3)
        else => drill.call(5, to: 5, on_main)
      }

      wait(2s)
      expect desk.bounding_boxes(buttons) == boxes
    }

    desk.click(button_on("146.580", "Record handoff"))
    expect drill.receivers(2) == ["K7D"]
  })
}

// Whether the warning is all in the window, clear of the tabs, the prompt and a phone's bottom bar.
fn shows_warning(tab: BrowserTab, height: Int) -> Bool {
  warning = tab.bounding_box(css(".alert span"))
  others = tab.bounding_boxes(css(".shell > header nav, .net > header, .net > nav a, .prompt"))
  warning.y >= 0.0
    and warning.y + warning.height <= F64(height)
    and not others.any(other => other.overlaps(warning))
}

test "the warning of no route shows without scrolling, and moves no call's buttons" {
  set_time_limit(5m)
  play(() => {
    (count, channel) = each((0, Channel.only), (2, on_550), (4, on_550))
    sides = [550, 580, 595, 430][..count].map(khz => SideFrequency("146.{khz}"))
    drill = start_line([(3, 2), (0, 1)], size: 4, sides: sides)
    drill.controller.send(Server.corrections.withdraw(drill.seen(1)))
    drill.call(2, to: 1, channel)
    (desk, radio) = (open_desk(drill), drill.ann.open_tab("/nets/{drill.net}"))
    (width, height) = each(phone, laptop)
    for tab in [desk, radio] { tab.resize(width, height) }
    buttons = css(".under-way button")
    boxes = desk.bounding_boxes(buttons)
    expect boxes.size >= 3 and desk.count(css(".alert")) == 0

    drill.controller.send(Server.stations.set_on_air(drill.net, 3, false))
    drill.log(2, 3, :emergency)
    wait(2s)
    expect desk.texts(css(".alert")) == ["Emergency message 3 has no route. K7D has signed off."]
    expect shows_warning(desk, height) and shows_warning(radio, height)
    expect desk.bounding_boxes(buttons) == boxes

    drill.controller.send(Server.stations.set_on_air(drill.net, 3, true))
    wait(2s)
    expect desk.count(css(".alert")) == 0 and desk.bounding_boxes(buttons) == boxes
  })
}

// A call's buttons stay under the controller's finger, whatever others do.
import calls { Edit }
import test_tabs { css }
import server/scenarios { wait }
import ../share/urgency { Urgency }
import ./main { play }
import ./net { Channel, SideFrequencies }
import ./nets
import ./stations { Link }
import ./testing/accounts { id_of }
import ./testing/busy_net { expect_to_stay_put }
import ./testing/drills { Drill, on_550, on_580, on_main, start_line }
import ./testing/requests { add_by_voice, tick }
import ./testing/screens {
  Button, button_on, laptop, open_desk, phone, press_in_place, scroll_to_top_edge, small_phone,
}

with scenarios, test_tabs

const end_buttons = ".under-way .row > button"

fn stranded_at(drill: Drill) -> List<Text> {
  drill.board().stranded.map(it => copy it.message.holder.call_sign)
}

test "a press for Not heard isn't a handoff, though a long call sign has checked in" {
  set_time_limit(3m)
  play(() => {
    (urgency, channel) = each((Urgency.emergency, on_main), (Urgency.routine, on_550))
    drill = start_line([], size: 4, sides: ["146.550"])
    drill.log(0, 1, urgency)
    drill.call(1, to: 1, channel)
    (desk, (width, height)) = (open_desk(drill), each(phone, laptop))
    desk.resize(width, height)
    desk.hover("Not heard")
    boxes = desk.bounding_boxes(css(end_buttons))

    add_by_voice(drill.controller, drill.net, "HOSPITAL-N1")
    wait(2s)
    expect boxes.size == 3 and desk.bounding_boxes(css(end_buttons)) == boxes
    press_in_place(desk)
    expect stranded_at(drill) == ["K7A"]
  })
}

test "a press for Not heard isn't a handoff, though the sender has unticked the receiver" {
  set_time_limit(3m)
  play(() => {
    drill = start_line([], size: 4, sides: [])
    drill.log(0, 1, :emergency)
    drill.call(1, to: 1)
    (desk, (width, height)) = (open_desk(drill), each(phone, small_phone, laptop))
    desk.resize(width, height)
    desk.hover("Not heard")
    boxes = desk.bounding_boxes(css(end_buttons))

    tick(drill.ann, drill.net, listener: 0, speaker: 1, is_heard: false)
    wait(2s)
    expect desk.texts(css(".caution")) == ["K7A can't hear K7B, so won't hear the acknowledgement."]
    expect boxes.size == 3 and desk.bounding_boxes(css(end_buttons)) == boxes
    press_in_place(desk)
    expect stranded_at(drill) == ["K7A"]
  })
}

// ## Whatever others do

test "nothing that others do moves a call's buttons, or stops her press" {
  set_time_limit(10m)
  play(() => {
    places: List<(SideFrequencies, Channel)> = [
      ([], :only),
      (["146.550"], on_main),
      (["146.550", "146.580"], on_550),
    ]
    (place, screen, is_scrolled) = (each(0..places.size), each(0..3), each(false, true))
    (sides, channel) = places[place]
    drill = start_line([], size: 6, sides: sides)
    drill.log(0, 1, if channel == on_main { :emergency } else { :routine })
    drill.call(1, to: 1, channel)
    (desk, (width, height)) = (open_desk(drill), [phone, small_phone, laptop][screen])
    desk.resize(width, height)
    panel: Text = if channel == on_550 { "[aria-label='On 146.550']" } else { ".lead" }
    buttons = css("{panel} .row > button")
    if is_scrolled { scroll_to_top_edge(desk, buttons) }

    expect_to_stay_put(desk, buttons, drill, seed: 3 * place + screen, spared: 1)
    button = Button.all[(place + screen) % Button.all.size]
    desk.click(css("{panel} button", text: button.label))
    expect drill.last_line().starts_with("Message 1 ") and drill.last_line().contains(button.logs)
  })
}

type Editing = net_name | main_frequency | side_frequency | call_sign | her_link

fn make_edit(drill: Drill, editing: Editing) {
  (controller, net) = (drill.controller, drill.net)
  was = controller.send(Server.nets.one(net)).summary.details
  var now = copy was
  match editing {
    :net_name => now.name = "The county's winter storm drill, on its second day"
    :main_frequency => now.frequency = "146.520 MHz, the county's north repeater"
    :side_frequency => now.side_frequencies = ["146.550", "146.580", "146.595"]
    :call_sign => drill.rename(1, "K7B", "HOSPITAL-N1")
    :her_link => {
      linking = Edit.of(Link { operator_id: none }, Link { operator_id: id_of(controller, "cora") })
      _ = controller.send(Server.stations.link(net, 3, linking))
    }
  }

  _ = controller.send(Server.nets.update(net, Edit.of(was, now)))
}

test "after the net or a station is edited, her next press to end a call is stopped once" {
  set_time_limit(3m)
  play(() => {
    drill = start_line([(0, 1), (2, 3)], size: 4)
    drill.call(1, to: 1, on_550)
    drill.call(2, to: 3, on_580)
    (desk, button) = (open_desk(drill), Button.all[each(0..Button.all.size)])
    make_edit(drill, Editing.all[each(0..Editing.all.size)])
    wait(2s)
    desk.click(button_on("146.550", button.label))
    expect drill.under_way().size == 2 and desk.has_text(css("body"), "has changed since")

    for side in ["146.550", "146.580"] {
      wait(2s)
      desk.click(button_on(side, button.label))
      expect drill.last_line().contains(button.logs)
    }

    expect drill.under_way() == []
  })
}

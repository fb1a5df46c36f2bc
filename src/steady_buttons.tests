// A call's buttons stay under the controller's finger, whatever others do.
import test_tabs { BrowserTab, css }
import server/scenarios { wait }
import ../share/urgency { Urgency }
import ./board
import ./hearing { tick }
import ./main { play }
import ./messages { Drill }
import ./net { Channel }
import ./side_calls { call_on, on_550, on_main, start_line }
import ./side_panels { open_desk }
import ./stations { add_by_voice }

with scenarios, test_tabs

pub const phone = (390, 844)
pub const small_phone = (360, 740)
pub const laptop = (1366, 768)

const end_buttons = ".under-way .row > button"

// Presses wherever the pointer was left.
pub fn press_in_place(tab: BrowserTab) {
  tab.pointer_down()
  tab.pointer_up()
  wait(2s)
}

fn stranded_at(drill: Drill) -> List<Text> {
  drill.ann.send(Server.board.of(drill.net)).stranded.map(it => copy it.message.holder.call_sign)
}

test "a press for Not heard isn't a handoff, though a long call sign has checked in" {
  set_time_limit(3m)
  play(() => {
    (urgency, channel) = each((Urgency.emergency, on_main), (Urgency.routine, on_550))
    drill = start_line([], size: 4, sides: ["146.550"])
    drill.log(0, 1, urgency)
    call_on(drill, 1, to: 1, channel)
    (desk, (width, height)) = (open_desk(drill), each(phone, laptop))
    desk.resize(width, height)
    desk.hover("Not heard")
    boxes = desk.bounding_boxes(css(end_buttons))

    add_by_voice(drill.controller, drill.net, "HOSPITAL-N1")
    wait(2s)
    expect boxes.size == 3 and desk.bounding_boxes(css(end_buttons)) == boxes
    press_in_place(desk)
    expect stranded_at(drill) == ["K7A"]
  })
}

test "a press for Not heard isn't a handoff, though the sender has unticked the receiver" {
  set_time_limit(3m)
  play(() => {
    drill = start_line([], size: 4, sides: [])
    drill.log(0, 1, :emergency)
    call_on(drill, 1, to: 1, :only)
    (desk, (width, height)) = (open_desk(drill), each(phone, small_phone, laptop))
    desk.resize(width, height)
    desk.hover("Not heard")
    boxes = desk.bounding_boxes(css(end_buttons))

    tick(drill.ann, drill.net, listener: 0, speaker: 1, is_heard: false)
    wait(2s)
    expect desk.texts(css(".caution")) == ["K7A can't hear K7B, so won't hear the acknowledgement."]
    expect boxes.size == 3 and desk.bounding_boxes(css(end_buttons)) == boxes
    press_in_place(desk)
    expect stranded_at(drill) == ["K7A"]
  })
}

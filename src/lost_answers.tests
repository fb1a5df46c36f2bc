// Which call a controller's press ends, when the answer to her earlier press was lost.
import test_tabs { css }
import server/scenarios { wait }
import ./handoffs { receivers }
import ./main { play }
import ./net { Channel, SideFrequencies }
import ./side_calls { call_on, on_550, record, start_line, under_way }
import ./side_panels { open_desk }

with scenarios, test_tabs

// A net's side frequencies, and the frequency that its first routine hop goes on.
fn first_place(has_side: Bool) -> (SideFrequencies, Channel) {
  if has_side { (["146.550"], on_550) } else { ([], :only) }
}

test "after a lost answer to Call, Record handoff ends only her own call at the first press" {
  play(() => {
    ((sides, channel), is_replaced) = (first_place(each(false, true)), each(true, false))
    drill = start_line([(0, 1), (2, 3)], size: 4, sides: sides)
    desk = open_desk(drill)
    desk.set_network(:lost_reply(1))
    desk.click("Call")
    if is_replaced {
      record(drill, 1)
      call_on(drill, 2, to: 3, channel)
    }

    wait(30s)
    desk.click("Record handoff")
    if is_replaced {
      expect under_way(drill) == [(2, channel)] and desk.has_text(css("body"), "has changed since")
      wait(2s)
      desk.click("Record handoff")
    }

    expect under_way(drill) == [] and receivers(drill, 1) == ["K7B"]
    expect receivers(drill, 2).size == if is_replaced { 1 } else { 0 }
  })
}

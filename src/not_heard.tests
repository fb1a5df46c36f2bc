// Undoing a press of "Not heard".
import test_tabs { css }
import server/scenarios { wait }
import ./hearing { tick }
import ./main { play }
import ./messages { Drill }
import ./side_calls { call_on, start_line, under_way }
import ./side_panels { open_desk }

with scenarios, test_tabs

// Emergency 1 is under way from K7A to K7B.
fn start_emergency() -> Drill {
  drill = start_line([], size: 4, sides: [])
  drill.log(0, 1, :emergency)
  call_on(drill, 1, to: 1, :only)
  drill
}

test "there's no Undo for Not heard if the receiver had already unticked the sender" {
  play(() => {
    (drill, is_overtaken) = (start_emergency(), each(false, true))
    desk = open_desk(drill)
    if is_overtaken {
      desk.set_network(:late_request(1s))
      desk.click("Not heard")
    }

    tick(drill.bo, drill.net, listener: 1, speaker: 0, is_heard: false)
    wait(3s)
    if not is_overtaken { desk.click("Not heard") }
    expect under_way(drill) == [] and not desk.is_visible("Undo")
    expect desk.texts(css(".alert a")) == ["Emergency message 1"]
  })
}

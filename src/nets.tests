import test_tabs { css, open_tab }
import server/scenarios { TestClient, anonymous, becomes_true, kill, start }
import ./account { join_by_form, joined, signed_in }
import ./main { play }

pub fn open_net(controller: TestClient, name: Str = "Storm drill") -> Text {
  controller.send(Server.nets.open(NetDetails { name, frequency: "146.520 MHz" }))
}

test "only a controller opens a net, and a visitor sees none" with scenarios {
  play(() => {
    expect open_net(joined("ann")) fails e and e.kind is :forbidden
    expect anonymous().send(Server.nets.list()) fails e and e.kind is :signed_out
  })
}

test "a net is opened once, even if that's sent again after the server is killed" with scenarios {
  play(() => {
    controller = signed_in("admin")
    same_call = controller.with_header("idempotency-key", "k1")
    id = open_net(same_call)
    kill()
    start([])
    expect open_net(same_call) == id
    expect controller.send(Server.nets.list()).size == 1
  })
}

test "an operator sees a net as soon as it's opened, newest first" with scenarios, test_tabs {
  play(() => {
    (ann, controller) = (open_tab("/"), signed_in("admin"))
    join_by_form(ann, "ann")
    expect ann.has_text(css(".empty"), "No net is on the air.")
    expect not ann.is_visible("Open a net")

    _ = open_net(controller, "Flood drill")
    desk = controller.open_tab("/")
    desk.click("Open a net")
    desk.type("Name", " ")
    desk.click("Open the net")
    expect desk.is_visible("Enter a name of up to 80 characters.")
    desk.type("Name", "Storm drill")
    desk.click("Open the net")
    expect becomes_true(2s, () => ann.texts(css(".nets h2")) == ["Storm drill", "Flood drill"])
  })
}

import test_tabs { css, open_tab }
import server/scenarios { TestClient, anonymous, becomes_true, kill, start, wait }
import ./corrections
import ./handoffs
import ./logbook
import ./main { play }
import ./stations
import ./testing/accounts { invited, sign_in_by_form, signed_in }
import ./testing/drills { start_drill }
import ./testing/requests {
  add_by_voice, check_in_as, open_net, set_frequencies, station_named, tick,
}

test "only a controller opens a net, and a visitor sees none" with scenarios {
  play(() => {
    expect open_net(invited("ann")) fails e and e.kind is :forbidden
    expect anonymous().send(Server.nets.list()) fails e and e.kind is :signed_out
  })
}

test "a net is opened once, even if that's sent again after the server is killed" with scenarios {
  play(() => {
    controller = signed_in("admin")
    same_call = controller.with_header("idempotency-key", "k1")
    id = open_net(same_call)
    kill()
    start([])
    expect open_net(same_call) == id
    expect controller.send(Server.nets.list()).size == 1
  })
}

test "an operator sees a net as soon as it's opened, newest first" with scenarios, test_tabs {
  play(() => {
    (ann, controller) = (open_tab("/"), signed_in("admin"))
    _ = invited("ann")
    sign_in_by_form(ann, "ann", "a-password")
    expect ann.has_text(css(".empty"), "No net is on the air.")
    expect not ann.is_visible("Open a net")

    _ = open_net(controller, "Flood drill")
    desk = controller.open_tab("/")
    desk.click("Open a net")
    desk.type("Name", " ")
    desk.click("Open the net")
    expect desk.is_visible("Enter a name of up to 80 characters.")
    desk.type("Name", "Storm drill")
    desk.click("Open the net")
    expect becomes_true(2s, () => ann.texts(css(".nets h2")) == ["Storm drill", "Flood drill"])
  })
}

fn is_closed(attempt: fn() fails calls.CallError) -> Bool {
  attempt() fails e and e.message.starts_with("This net has closed.")
}

test "a closed net refuses every change, until a controller reopens it" with scenarios {
  play(() => {
    drill = start_drill()
    (net, controller, ann) = (drill.net, drill.controller, drill.ann)
    drill.log(0, 3)
    drill.call(1, to: 1)
    ended = drill.call_of(1)
    _ = controller.send(Server.handoffs.record(ended))
    closing = Server.nets.close(Seen.of(Tally { net_id: net, undelivered: 1 }))
    expect ann.send(closing) fails e and e.kind is :forbidden
    controller.send(closing)

    expect is_closed(() => check_in_as(invited("cy"), net, "K7E"))
    expect is_closed(() => add_by_voice(controller, net, "K7E"))
    expect is_closed(() => tick(ann, net, listener: 0, speaker: 2))
    expect is_closed(() => ann.send(Server.stations.set_on_air(net, 0, false)))
    expect is_closed(
      () => _ = ann.send(
        Server.stations.update(net, 0, Edit.of(station_named("K7A"), station_named("W7A")))
      )
    )
    expect is_closed(() => drill.log(0, 1))
    expect is_closed(() => drill.pass(1, to: 2))
    expect is_closed(() => _ = controller.send(Server.handoffs.not_heard(ended)))
    expect is_closed(() => controller.send(Server.corrections.take_back(drill.seen(1))))
    expect is_closed(() => controller.send(Server.corrections.withdraw(drill.seen(1))))
    expect is_closed(() => controller.send(Server.corrections.set_urgency(drill.seen(1), :welfare)))

    expect ann.send(Server.nets.reopen(net)) fails e and e.kind is :forbidden
    controller.send(Server.nets.reopen(net))
    drill.pass(1, to: 2)
  })
}

test "a net isn't closed over a message that the controller wasn't told of"
    with scenarios, test_tabs {
  play(() => {
    drill = start_drill()
    for (origin, destination) in [(0, 1), (0, 3)] { drill.log(origin, destination) }
    drill.pass(1, to: 1)
    (desk, radio) =
      (drill.controller.open_tab("/nets/{drill.net}"), drill.ann.open_tab("/nets/{drill.net}"))
    expect not radio.is_visible("Manage the net")
    desk.click("Manage the net")
    desk.click("Close the net")
    expect desk.has_text(css("dialog"), "1 message hasn't been delivered.")
    drill.log(3, 0, :emergency)
    wait(2s)
    desk.click("Close it")
    expect desk.has_text(css("body"), "The net is still open")

    for label in ["Manage the net", "Close the net", "Close it"] { desk.click(label) }
    expect becomes_true(2s, () => radio.is_visible("1 delivered, and 2 undelivered."))
    expect radio.texts(css(".queue a")) == ["#2"] and radio.count(css(".hop")) == 0
    expect not radio.is_visible("Log a message") and not radio.is_visible("Reopen the net")
    desk.click("Reopen the net")
    expect becomes_true(2s, () => radio.is_visible("Log a message"))
  })
}

test "a controller moves a net to another frequency" with scenarios, test_tabs {
  play(() => {
    drill = start_drill()
    drill.log(0, 1)
    desk = drill.controller.open_tab("/nets/{drill.net}")
    desk.click("Manage the net")
    desk.click("Edit the name or frequencies")
    desk.type("Frequency", "147.555 MHz")
    desk.click("Save")
    list = drill.ann.open_tab("/")
    expect list.is_visible("147.555 MHz") and list.is_visible("4 stations, 1 message")
  })
}

// ## Side frequencies

fn sides_of(viewer: TestClient, id: Str) -> List<Text> {
  viewer.send(Server.nets.one(id)).summary.details.side_frequencies.map(side => Text(side))
}

test "side frequencies are trimmed and kept in order, and each change is logged" with scenarios {
  play(() => {
    controller = signed_in("admin")
    id = controller.send(Server.nets.open(NetDetails {
      name: "Storm drill",
      frequency: "146.520",
      side_frequencies: [" Tac 2\u{a0}", "Tac 1"],
    }))

    expect sides_of(invited("ann"), id) == ["Tac 2", "Tac 1"]
    lists: List<List<Text>> = [["Tac 2 ", "Tac 1"], ["Tac 1"], []]
    for sides in lists {
      expect set_frequencies(controller, id, "146.520", sides).status() == 200
    }

    expect controller.send(Server.logbook.list(id)).map(line => copy line.text) == [
      "The net opened on 146.520, with the side frequencies “Tac 2”, “Tac 1”.",
      "The net is now “Storm drill” on 146.520, with the side frequency “Tac 1”.",
      "The net is now “Storm drill” on 146.520, with no side frequencies.",
    ]
  })
}

test "a net has up to four different side frequencies, of 1 to 40 characters" with scenarios {
  play(() => {
    (controller, longest) = (signed_in("admin"), "é".repeat(40))
    id = open_net(controller)
    refused: List<List<Text>> = [
      ["1", "2", "3", "4", "5"],
      [""],
      [" "],
      ["{longest}e"],
      ["MAIN"],
      ["Tac 1", " tac 1 "],
      ["Écho", "2", "écho"],
    ]

    for sides in refused {
      expect set_frequencies(controller, id, " Main ", sides).status() == 400
    }

    expect set_frequencies(invited("ann"), id, "Main", ["1"]).status() == 403
    expect set_frequencies(controller, id, "", ["1", "2", "3", " {longest} "]).status() == 200
    expect sides_of(controller, id) == ["1", "2", "3", longest]

    repeating = NetDetails { name: "Drill", frequency: "Tac 1", side_frequencies: ["2", "TAC 1"] }
    expect controller.send(Server.nets.open(repeating)) fails e and e.field == "side_frequencies[1]"
  })
}

test "a controller lists side frequencies, and everyone sees them" with scenarios, test_tabs {
  play(() => {
    desk = signed_in("admin").open_tab("/")
    desk.click("Open a net")
    desk.type("Name", "Storm drill")
    for at, side in ["Tac 1", "Tac 2", "Tac 3", "tac 1"] {
      desk.click("Add a side frequency")
      desk.type("Side frequency {at + 1}", side)
    }

    expect desk.is_disabled("Add a side frequency")
    desk.click("Open the net")
    expect desk.texts(css(".field-error"))
      == ["A side frequency has to differ from the others and from the main one."]
    desk.click("Remove side frequency 4")
    desk.click("Open the net")
    radio = invited("ann").open_tab(desk.address())
    expect radio.texts(css(".sides .frequency")) == ["Tac 1", "Tac 2", "Tac 3"]

    for label in ["Manage the net", "Edit the name or frequencies"] { desk.click(label) }
    desk.double_click("Remove side frequency 1")
    desk.type("Side frequency 2", " 147.420 ")
    desk.click("Save")
    expect becomes_true(2s, () => radio.texts(css(".sides .frequency")) == ["Tac 2", "147.420"])
  })
}

// ## Dialogs

// `screen` is an address inside the net, or none for the list of nets. `buttons` open the dialog.
data DialogCase { screen: Text?, buttons: List<Text>, field: Text, typed: Text }

const dialogs: List<DialogCase> = [
  DialogCase { screen: none, buttons: ["Open a net"], field: "input[required]", typed: "Flood" },
  DialogCase { screen: "", buttons: ["Log a message"], field: "textarea", typed: "Send 20 cots" },
  DialogCase {
    screen: "",
    buttons: ["Manage the net", "Edit the name or frequencies"],
    field: "label:first-child > input[required]",
    typed: "Flood",
  },
  DialogCase { screen: "/stations/0", buttons: ["Edit"], field: ".call-field", typed: "W7A" },
]

test "a dialog asks before Escape discards what was typed in it" with scenarios, test_tabs {
  play(() => {
    (drill, case) = (start_drill(), dialogs[each(0..dialogs.size)])
    tab = drill.controller.open_tab(case.screen.map(it => "/nets/{drill.net}{it}") else "/")
    field = css("dialog {case.field}")
    for label in case.buttons { tab.click(label) }
    tab.press("escape")
    expect tab.count(field) == 0

    for label in case.buttons { tab.click(label) }
    tab.type(field, case.typed)
    tab.press("escape")
    expect tab.count(field) == 1
    tab.click("Keep it")
    expect tab.value(field) == case.typed

    tab.press("escape")
    tab.click("Discard it")
    expect tab.count(field) == 0
  })
}

import calls { Edit }
import test_tabs { BrowserTab, css }
import server/scenarios { wait }
import ../share/urgency { Urgency }
import ./main { play }
import ./station { StationDetails }
import ./stations
import ./testing/accounts { invited, signed_in }
import ./testing/drills { start_call, start_drill, start_line }
import ./testing/requests { add_by_voice, open_net, station_named, tick }
import ./testing/screens { ends_of, open_desk, phone }

with scenarios, test_tabs

test "the board prompts the most urgent message that has a route, and lists the rest" {
  play(() => {
    drill = start_drill()
    tab = drill.bo.open_tab("/nets/{drill.net}")
    expect tab.is_visible("No message is waiting.")
    drill.log(1, 0, :routine)
    drill.log(3, 0, :emergency)
    drill.log(0, 3, :priority)
    drill.log(0, 1, :priority)
    wait(2s)

    expect tab.texts(css(".script"))
      == ["“K7A, pass your priority number 3 to K7B, for relay to K7D.”"]
    expect tab.texts(css(".hop .call")) == ["K7A", "K7B"]
    expect tab.texts(css(".remaining")) == ["3 hops to go: K7A → K7B → K7C → K7D"]
    expect tab.texts(css(".yours")) == ["This one comes to you. Get ready to copy."]
    expect tab.count(css(".caution")) == 0
    expect tab.texts(css(".alert"))
      == ["Emergency message 2 has no route. No station on the air hears K7D."]
    expect tab.texts(css(".group h2 .badge")) == ["2", "1"]
    expect tab.texts(css(".queue a")) == ["#4", "#1"]
    expect tab.texts(css(".queue .route")) == ["K7A → K7B", "K7B → K7A"]
    expect tab.texts(css(".stranded .where > *"))
      == ["At K7D for K7A", "No station on the air hears K7D."]
  })
}

test "the board warns of the most urgent message that has no route, though it isn't the oldest" {
  play(() => {
    drill = start_drill()
    for urgency in [Urgency.routine, :priority, :emergency, :emergency] { drill.log(3, 0, urgency) }
    tab = drill.bo.open_tab("/nets/{drill.net}")
    expect tab.texts(css(".alert a")) == ["Emergency message 3"]
    expect tab.texts(css(".stranded a")) == ["#3", "#4", "#2", "#1"]
  })
}

test "the map shows the prompted route, and how many messages each station holds" {
  play(() => {
    drill = start_drill()
    drill.log(0, 1, :routine)
    drill.log(0, 2, :priority)
    drill.log(3, 0, :emergency)
    tab = drill.ann.open_tab("/nets/{drill.net}")
    expect ends_of(tab, ".map .hop.next") == ("K7A", "K7B")
    expect ends_of(tab, ".map .hop:not(.next)") == ("K7B", "K7C")
    expect tab.texts(css(".map .held")) == ["2", "1"]
    expect tab.texts(css(".map .urgency-priority .call")) == ["K7A"]
    expect tab.texts(css(".map .urgency-emergency .call")) == ["K7D"]
    expect tab.texts(css(".yours")) == ["You have this one. Send it when the controller calls you."]
  })
}

test "a new tick gives an emergency a route, and it takes over the prompt" {
  play(() => {
    drill = start_drill()
    drill.log(0, 1, :routine)
    drill.log(3, 0, :emergency)
    (radio, desk) =
      (drill.ann.open_tab("/nets/{drill.net}"), drill.controller.open_tab("/nets/{drill.net}"))
    radio.click("Hears K7D")
    wait(2s)
    expect desk.texts(css(".script")) == ["“K7D, pass your emergency number 2 to K7A.”"]
    expect desk.texts(css(".caution")) == ["K7D can't hear K7A, so won't hear the acknowledgement."]
    expect desk.count(css(".stranded")) == 0 and desk.count(css(".yours")) == 0
  })
}

test "everyone's prompt keeps the hop that's under way, and names what's more urgent" {
  play(() => {
    drill = start_call()
    tab = drill.ann.open_tab("/nets/{drill.net}")
    drill.log(2, 3, :routine)
    drill.log(3, 0, :emergency)
    wait(2s)
    expect tab.count(css(".outranked")) == 0 and tab.texts(css(".queue a")) == ["#2"]

    for urgency in [Urgency.welfare, :emergency, :priority] { drill.log(2, 3, urgency) }
    wait(2s)
    expect tab.texts(css(".prompt h2")) == ["Under way"]
    expect tab.texts(css(".script"))
      == ["“K7A, pass your routine number 1 to K7B, for relay to K7D.”"]
    expect tab.texts(css(".outranked"))
      == ["Emergency message 5 is more urgent, and is waiting at K7C."]
    expect tab.texts(css(".queue a")) == ["#5", "#6", "#4", "#2"]
    expect tab.texts(css(".stranded a")) == ["#3"] and tab.count(css(".prompt button")) == 0
    expect tab.texts(css(".yours")) == ["You've been called to send this one."]
    expect tab.texts(css(".holdings a")) == ["#1 Routine for K7D"]
    expect tab.texts(css(".map .held")) == ["1", "4", "1"]
    expect ends_of(tab, ".map .hop") == ("K7A", "K7B")
  })
}

test "a message that's under way is shown as that on every screen, even if it has lost its route" {
  play(() => {
    drill = start_drill()
    drill.log(2, 3)
    drill.call(1, to: 3)
    drill.controller.send(Server.stations.set_on_air(drill.net, 2, false))
    tab = drill.bo.open_tab("/nets/{drill.net}")
    expect tab.texts(css(".script")) == ["“K7C, pass your routine number 1 to K7D.”"]
    expect tab.texts(css(".caution")) == ["K7C can't hear K7D, so won't hear the acknowledgement."]
    expect tab.count(css(".group")) == 0
    tab.click("Messages")
    expect tab.texts(css("td:nth-child(5), td .status")) == ["K7C", "Under way"]
    tab.click("#1")
    expect tab.texts(css(".whereabouts h2")) == ["Under way from K7C to K7D"]
    expect ends_of(tab, ".map .hop") == ("K7C", "K7D")
  })
}

test "the board says why a message has no route" {
  play(() => {
    drill = start_drill()
    (net, controller) = (drill.net, drill.controller)
    drill.log(2, 0)
    tab = controller.open_tab("/nets/{net}")
    expect tab.count(css(".alert")) == 0
    expect tab.has_text(css(".idle"), "No waiting message has a route.")
    expect tab.texts(css(".reason")) == ["No chain of relays leads from K7C to K7A."]

    tick(controller, net, listener: 0, speaker: 1, is_heard: false)
    wait(2s)
    expect tab.texts(css(".reason")) == ["K7A hears no station on the air."]
    for (id, reason) in [(0, "K7A has signed off."), (2, "K7C has signed off.")] {
      controller.send(Server.stations.set_on_air(net, id, false))
      wait(2s)
      expect tab.texts(css(".reason")) == [reason]
    }
  })
}

test "an operator sees what they hold, and is warned before signing off with it" {
  play(() => {
    drill = start_drill()
    for (origin, destination) in [(0, 3), (0, 1), (0, 2)] { drill.log(origin, destination) }
    tab = drill.bo.open_tab("/nets/{drill.net}")
    expect tab.is_visible("Holding no messages")
    for number in [1, 2] { drill.pass(number, to: 1) }
    wait(2s)
    expect tab.texts(css(".holdings a")) == ["#1 Routine for K7D"]

    tab.click("Sign off")
    expect tab.has_text(css("dialog"), "K7B still holds 1 message,")
    tab.click("Sign off anyway")
    expect tab.texts(css(".reason")) == ["K7B has signed off.", "No station on the air hears K7A."]
    tab.click("Details")
    expect tab.texts(css(".holdings a")) == ["#1 Routine for K7D"]
  })
}

test "every screen fits a phone, even with the longest names" {
  set_time_limit(2m)
  play(() => {
    drill = start_drill()
    long = StationDetails { call_sign: "VE3/WW7WWW/P", location: "W".repeat(40) }
    _ = drill.ann.send(Server.stations.update(drill.net, 0, Edit.of(station_named("K7A"), long)))
    for (origin, destination) in [(0, 3), (0, 3), (3, 0)] {
      drill.log(origin, destination, :emergency)
    }

    tab = drill.ann.open_tab("/")
    tab.resize(360, 700)
    for screen in ["", "/messages", "/messages/1", "/stations", "/stations/0", "/log"] {
      tab.visit("/nets/{drill.net}{screen}")
      expect not tab.overflows_horizontally(css("html"))
    }

    drill.call(1, to: 1)
    desk = drill.controller.open_tab("/")
    desk.resize(360, 700)
    for screen in ["", "/messages", "/messages/1"] {
      desk.visit("/nets/{drill.net}{screen}")
      expect not desk.overflows_horizontally(css("html"))
    }
  })
}

test "the board shows a message where it has got to, and counts every delivery" {
  play(() => {
    drill = start_drill()
    for number in 1..=5 {
      drill.log(0, if number == 5 { 3 } else { 1 })
      drill.pass(number, to: 1)
    }

    tick(drill.controller, drill.net, listener: 3, speaker: 2, is_heard: false)
    tab = drill.ann.open_tab("/nets/{drill.net}")
    expect tab.texts(css(".stranded .where > span")) == ["At K7B for K7D"]
    expect tab.texts(css(".map .holding .call")) == ["K7B"]
      and tab.texts(css(".map .held")) == ["1"]
    expect tab.texts(css(".delivered h2 .badge")) == ["4"]
    expect tab.texts(css(".delivered a")) == ["#4", "#3", "#2", "See all the messages"]
  })
}

// Fails unless the board has just these parts, each wholly above the next.
fn expect_from_the_top(tab: BrowserTab, parts: [Str]) {
  expect tab.count(css(".board > p, .board > .column > .card, .lead, .side-panels")) == parts.size
  boxes = parts.map(part => tab.bounding_box(css(part)))
  for at in 1..boxes.size { expect boxes[at - 1].y + boxes[at - 1].height <= boxes[at].y }
}

test "a phone has an operator's station before the prompt, and a controller's after it" {
  set_time_limit(2m)
  play(() => {
    drill = start_line([(0, 2), (1, 2)], size: 4)
    (desk, radio) = (open_desk(drill), drill.ann.open_tab("/nets/{drill.net}"))
    for tab in [desk, radio] {
      tab.resize(phone.0, phone.1)
      expect tab.texts(css(".route-warning")) == ["Nothing urgent is waiting for a route."]
    }

    expect_from_the_top(desk, [
      ".route-warning", ".lead", ".side-panels", ".queue", ".map", ".checking-in",
    ])

    desk.type("Call sign", "K7Z")
    desk.click("Check in")
    expect_from_the_top(desk, [
      ".route-warning", ".own-hop", ".lead", ".side-panels", ".own", ".queue", ".map",
    ])

    expect_from_the_top(radio, [
      ".route-warning", ".own-hop", ".own", ".lead", ".side-panels", ".queue", ".map",
    ])
  })
}

test "a controller is told how stations check in, until there are two" {
  play(() => {
    controller = signed_in("admin")
    net = open_net(controller)
    (desk, radio) = (controller.open_tab("/nets/{net}"), invited("ann").open_tab("/nets/{net}"))
    hint = "Operators check in here from their own devices. If one only has a radio, check them in by voice."
    expect desk.is_visible(hint) and not radio.is_visible(hint)

    radio.type("Call sign", "K7A")
    radio.click("Check in")
    wait(2s)
    expect radio.is_visible("No other station has checked in yet.") and desk.is_visible(hint)

    add_by_voice(controller, net, "K7B")
    wait(2s)
    expect not desk.is_visible(hint)
  })
}

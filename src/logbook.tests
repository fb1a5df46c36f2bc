import calls { Edit }
import test_tabs { css }
import server/scenarios { wait }
import ./corrections
import ./main { play }
import ./messages
import ./stations
import ./testing/drills { start_drill }
import ./testing/requests { check_in_as, new_message, open_net, station_named, tick }

with scenarios

test "the log tells the whole story, with the call signs that were used at the time" {
  play(() => {
    drill = start_drill()
    (net, controller) = (drill.net, drill.controller)
    drill.log(0, 2, :welfare)
    for relay in [1, 2] { drill.pass(1, to: relay) }
    drill.take_back(1)
    controller.send(Server.corrections.set_urgency(drill.seen(1), :priority))
    controller.send(Server.corrections.withdraw(drill.seen(1)))
    _ = drill.bo.send(
      Server.stations.update(net, 1, Edit.of(station_named("K7B"), station_named("W7B")))
    )
    for is_on_air in [false, false, true] {
      drill.bo.send(Server.stations.set_on_air(net, 1, is_on_air))
    }

    expect drill.ann.send(Server.logbook.list(net)).map(it => "{it.author}: {it.text}") == [
      "Admin: The net opened on 146.520 MHz.",
      "ann: K7A checked in.",
      "bo: K7B checked in.",
      "Admin: K7C checked in by voice.",
      "Admin: K7D checked in by voice.",
      "Admin: Message 1 was logged as welfare, from K7A for K7C.",
      "Admin: Message 1 was called, to go from K7A to K7B.",
      "Admin: Message 1 was passed from K7A to K7B.",
      "Admin: Message 1 was called, to go from K7B to K7C.",
      "Admin: Message 1 was delivered by K7B to K7C.",
      "Admin: Message 1 was taken back from K7C to K7B.",
      "Admin: Message 1 was changed from welfare to priority.",
      "Admin: Message 1 was withdrawn.",
      "bo: K7B is now called W7B.",
      "bo: W7B signed off.",
      "bo: W7B came back on the air.",
    ]
  })
}

test "one operator can't grow the log without end, by signing off and on" {
  set_time_limit(2m)
  play(() => {
    drill = start_drill()
    for turn in 0..600 {
      signing = Server.stations.set_on_air(drill.net, 0, turn % 2 == 1)
      if drill.ann.post_call(signing).status() != 200 { break }
    }

    expect drill.bo.send(Server.logbook.list(drill.net)).size < 600
  })
}

fn is_past_share(attempt: fn() fails calls.CallError) -> Bool {
  attempt() fails e and e.message.starts_with("You've made 400 entries in this net's log")
}

test "the busiest operator gets 400 lines, and then a controller acts for their station" {
  set_time_limit(2m)
  play(() => {
    drill = start_drill()
    (net, ann, controller) = (drill.net, drill.ann, drill.controller)

    // Checking in was her first line.
    for _ in 0..399 { _ = ann.send(Server.messages.log(net, new_message(0, 1))) }
    logging = Server.messages.log(net, new_message(0, 1, :emergency))
    withdrawing = Server.corrections.withdraw(drill.seen(1))
    renaming = Server.stations.update(net, 0, Edit.of(station_named("K7A"), station_named("W7A")))
    signing_off = Server.stations.set_on_air(net, 0, false)
    expect is_past_share(() => _ = ann.send(logging)) and is_past_share(() => ann.send(withdrawing))
    expect is_past_share(() => _ = ann.send(renaming))
      and is_past_share(() => ann.send(signing_off))

    // A tick takes no line, and another net has a log of its own.
    tick(ann, net, listener: 0, speaker: 2)
    check_in_as(ann, open_net(controller), "K7A")

    expect controller.send(logging) == 400 and controller.send(renaming) == station_named("W7A")

    drill.log(1, 0, :emergency)
    drill.pass(401, to: 0)
    expect is_past_share(() => _ = drill.reply(ann, to: 401))
    expect drill.reply(controller, to: 401) == 402

    controller.send(withdrawing)
    controller.send(signing_off)
  })
}

test "the log's screen has the newest first, and can be downloaded" with test_tabs {
  play(() => {
    drill = start_drill()
    wait(5m)
    drill.log(0, 2)
    tab = drill.bo.open_tab("/nets/{drill.net}/log")
    expect tab.texts(css("tbody tr:first-child td"))
      == ["Message 1 was logged as routine, from K7A for K7C.", "Mar 1, 2027, 9:05 AM", "Admin"]

    tab.click("Download")
    expect tab.downloads().size == 1
    lines = drill.bo.send(Server.logbook.spreadsheet(drill.net)).lines().map(line => Text(line))
    expect lines.size == 7 and lines[6].contains("2027-03-01T09:05:")
    expect lines[6].contains(`"Message 1 was logged as routine, from K7A for K7C."`)
  })
}

// Several hops at once, on side frequencies.
import calls { Seen }
import test_tabs { css }
import server/scenarios { kill, start, wait }
import ./corrections
import ./handoffs
import ./main { play }
import ./net { Channel }
import ./nets { Tally }
import ./stations
import ./testing/drills { on_550, on_580, on_main, start_line }
import ./testing/requests { heard_by_each, set_frequencies, tick }

with scenarios

const first_hop =
  "Message 1 is under way from K7A to K7B on 146.550. A controller has to end the call first."

test "hops take the side frequencies in order, and then the main one, which stops every call" {
  play(() => {
    drill = start_line([(0, 2), (2, 3), (4, 5), (6, 7)])
    drill.call(1, to: 1, on_550)
    drill.call(2, to: 3, on_580)
    drill.call(3, to: 5, on_main)
    expect drill.last_lines(3) == [
      "Message 1 was called, to go from K7A to K7B on 146.550.",
      "Message 2 was called, to go from K7C to K7D on 146.580.",
      "Message 3 was called, to go from K7E to K7F.",
    ]

    third_hop = "Message 3 is under way from K7E to K7F."
    expect drill.call(4, to: 7, on_main) fails e and e.message.starts_with(third_hop)
    drill.record(2)
    expect drill.call(4, to: 7, on_580) fails e and e.message.starts_with(third_hop)
    expect drill.offered() is none
    drill.record(3)
    expect drill.offered() == (4, on_580)
    drill.call(4, to: 7, on_580)
    expect drill.under_way() == [(1, on_550), (4, on_580)]
  })
}

test "a message waits for a busy station, and holds up only less urgent ones" with test_tabs {
  play(() => {
    drill = start_line([(0, 1), (1, 2), (2, 0), (4, 5)])
    drill.call(1, to: 1, on_550)
    desk = drill.controller.open_tab("/nets/{drill.net}")
    expect desk.texts(css(".queue a")) == ["#2", "#3"]
    expect desk.texts(css(".queue .waits")) == List.filled(2, "Waiting for K7B, which is busy.")
    expect drill.call(2, to: 2, on_580) fails e and e.message == first_hop
    expect drill.call(3, to: 1, on_580) fails e and e.message == first_hop
    expect drill.offered() == (4, on_580)

    drill.controller.send(Server.corrections.set_urgency(drill.seen(3), :priority))
    wait(2s)
    expect desk.texts(css(".idle")) == ["Message 3 is first, and waits for K7B."]
    expect desk.count(css("button", text: "Call")) == 0
    expect desk.texts(css(".queue a")) == ["#3", "#2", "#4"]
    expect drill.call(4, to: 5, on_580) fails e
      and e.message == "Message 3 is more urgent, so it goes first."

    drill.record(1)
    expect drill.offered() == (3, on_550)
    drill.call(3, to: 1, on_550)
    expect drill.offered() == (4, on_580)
  })
}

test "a message goes by a free relay that's as short, but never the long way" with test_tabs {
  play(() => {
    drill = start_line([(1, 2), (0, 3), (0, 4)])
    drill.tick_both_ways(0, 7)
    drill.call(1, to: 2, on_550)
    tab = drill.bo.open_tab("/nets/{drill.net}")
    expect tab.texts(css(".queue .where > *"))
      == ["K7A → K7B → K7C → K7D", "Waiting for K7B, which is busy."]
    expect drill.call(2, to: 7, on_580) fails e
      and e.message == "K7H isn't on a shortest route for this message."
    expect drill.offered() == (3, on_580)
    expect tab.texts(css(".remaining")) == ["4 hops to go: K7A → K7H → K7G → K7F → K7E"]
  })
}

test "an emergency goes on the main frequency, and so does a hop that's heard only one way" {
  play(() => {
    drill = start_line([(0, 1)])
    drill.call(1, to: 1, on_550)
    drill.log(2, 4, :emergency)
    drill.log(6, 7)
    tick(drill.controller, drill.net, listener: 6, speaker: 7, is_heard: false)
    moved = "Nothing was called. That hop would now go on the main frequency."
    expect drill.call(2, to: 3, on_580) fails e and e.message == moved
    for receiver in [3, 4] {
      expect drill.offered() == (2, on_main)
      drill.call(2, to: receiver, on_main)
      expect drill.call(3, to: 7, on_main) fails e
        and e.message.starts_with("Message 2 is under way")
      drill.record(2)
    }

    expect drill.call(3, to: 7, on_580) fails e and e.message == moved
    expect drill.offered() == (3, on_main) and drill.board().next?.is_one_way == true
    drill.call(3, to: 7, on_main)

    // A hop keeps its frequency, whatever is ticked or unticked later.
    tick(drill.controller, drill.net, listener: 6, speaker: 7)
    tick(drill.ann, drill.net, listener: 0, speaker: 1, is_heard: false)
    expect drill.under_way() == [(1, on_550), (3, on_main)]
  })
}

test "calls survive a restart, and ending one leaves the other under way" {
  play(() => {
    drill = start_line([(0, 1), (2, 3)])
    (controller, net_id) = (drill.controller, drill.net)
    drill.call(1, to: 1, on_550)
    drill.call(2, to: 3, on_580)
    before = drill.board()
    kill()
    start([])
    expect drill.board() == before

    controller.send(Server.stations.set_on_air(net_id, 2, false))
    _ = controller.send(Server.handoffs.not_heard(drill.call_of(1)))
    expect heard_by_each(controller, net_id)
      == [[1], [2], [1, 3], [2, 4], [3, 5], [4, 6], [5, 7], [6]]
    expect drill.board().stranded.map(it => it.message.number) == [1]
    second = drill.seen(2)
    for refused in [
      Server.nets.close(Seen.of(Tally { net_id, undelivered: 2 })),
      Server.corrections.withdraw(second),
      Server.corrections.set_urgency(second, :priority),
      Server.corrections.take_back(second),
    ] {
      expect controller.send(refused) fails e
        and e.message.starts_with("Message 2 is under way from K7C to K7D on 146.580.")
    }

    drill.record(2)
    expect drill.receivers(2) == ["K7D"]
  })
}

test "a side frequency that's in use can be moved in the list, but not removed or renamed" {
  play(() => {
    drill = start_line([(0, 1), (2, 3)])
    (controller, net_id) = (drill.controller, drill.net)
    drill.call(1, to: 1, on_550)
    refused: List<(Text, List<Text>, Text)> = [
      ("146.520", ["146.580"], first_hop),
      ("146.520", ["146.555", "146.580"], first_hop),
      ("146.520", ["146.550", "2", "3", "4", "5"], "up to four"),
      ("146.520", ["146.550", "146.520"], "has to differ"),
      ("146.520", ["146.550", "Tac 1", " tac 1 "], "has to differ"),
      ("146.580", ["146.550", "146.580"], "has to differ"),
    ]

    for (frequency, sides, reason) in refused {
      reply = set_frequencies(controller, net_id, frequency, sides)
      expect reply.status() == 400 and reply.contains(reason)
    }

    expect set_frequencies(drill.ann, net_id, "146.520", ["147.420", "146.550"]).status() == 403
    expect set_frequencies(controller, net_id, "146.520", ["147.420", "146.550"]).status() == 200
    expect drill.last_line()
      == "The net is now “Storm drill” on 146.520, with the side frequencies “147.420”, “146.550”."
    expect drill.call(2, to: 3, on_580) fails e and e.code == "changed_elsewhere"
    expect drill.offered() == (2, Channel.side("147.420"))
    drill.call(2, to: 3, :side("147.420"))
    expect drill.under_way() == [(2, :side("147.420")), (1, on_550)]
  })
}

test "the main frequency may be changed during its hop" {
  play(() => {
    drill = start_line([])
    drill.log(0, 1, :emergency)
    drill.call(1, to: 1, on_main)
    expect set_frequencies(drill.controller, drill.net, "147.000", ["146.550"]).status() == 200
    expect drill.under_way() == [(1, :main("147.000"))]
    drill.record(1)
    expect drill.receivers(1) == ["K7B"]
  })
}

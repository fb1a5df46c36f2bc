// Several hops at once, on side frequencies.
import calls { Seen }
import tasks
import test_tabs { css }
import server/scenarios { kill, start, wait }
import ./board { Board, UnderWay }
import ./corrections
import ./handoffs { Hop, receivers }
import ./listing { Called }
import ./logbook
import ./main { play }
import ./messages { Drill }
import ./net { Channel, NetDetails, SideFrequencies }
import ./nets { Tally }
import ./stations
import ./testing/accounts { invited, signed_in }
import ./testing/requests { add_by_voice, check_in_as, heard_by_each, set_frequencies, tick }

with scenarios

pub const on_main: Channel = :main("146.520")
pub const on_550: Channel = :side("146.550")
pub const on_580: Channel = :side("146.580")

pub const call_signs: List<Str> = [
  "K7A", "K7B", "K7C", "K7D", "K7E", "K7F", "K7G", "K7H", "K7I", "K7J",
]

// The stations lie in a line, and each hears just its neighbors. Ann works K7A and Bo works K7B.
// Each of `messages` is the origin and the addressee of a routine one.
pub fn start_line(
  messages: [(Int, Int)],
  size: Int = 8,
  sides: SideFrequencies = ["146.550", "146.580"],
) -> Drill {
  (controller, ann, bo) = (signed_in("admin"), invited("ann"), invited("bo"))
  details = NetDetails { name: "Storm drill", frequency: "146.520", side_frequencies: sides }
  drill = Drill { net: controller.send(Server.nets.open(details)), controller, ann, bo }
  check_in_as(ann, drill.net, "K7A")
  check_in_as(bo, drill.net, "K7B")
  for call_sign in call_signs[2..size] { add_by_voice(controller, drill.net, call_sign) }
  for id in 1..size { tick_both_ways(drill, id - 1, id) }
  for (origin, destination) in messages { drill.log(origin, destination) }
  drill
}

pub fn tick_both_ways(drill: Drill, first: Int, second: Int) {
  tick(drill.controller, drill.net, listener: first, speaker: second)
  tick(drill.controller, drill.net, listener: second, speaker: first)
}

pub fn hop_on(drill: Drill, number: Int, to: Int, channel: Channel) -> Seen<Hop> {
  Seen.of(Hop { from: drill.message(number).position, receiver: to, channel })
}

pub fn call_on(drill: Drill, number: Int, to: Int, channel: Channel) {
  _ = drill.controller.send(Server.handoffs.call(hop_on(drill, number, to, channel)))
}

fn board_of(drill: Drill) -> Board { drill.ann.send(Server.board.of(drill.net)) }

pub fn hops_shown(drill: Drill) -> List<UnderWay> {
  shown = board_of(drill)
  (shown.sides.map(it => copy it.under_way) + [copy shown.under_way]).filter_map(it => copy it)
}

// Each message that's under way, with its frequency. The main one comes last.
pub fn under_way(drill: Drill) -> List<(Int, Channel)> {
  hops_shown(drill).map(it => (it.message.number, copy it.channel))
}

// A message's call, as someone would see it who has just looked at the board.
pub fn call_of(drill: Drill, number: Int) -> Seen<Called> {
  found = hops_shown(drill).first_where(it => it.message.number == number)
  Seen.of(found?.call else panic("it isn't under way"))
}

pub fn record(drill: Drill, number: Int) {
  _ = drill.controller.send(Server.handoffs.record(call_of(drill, number)))
}

// The message that the prompt offers, with its frequency.
pub fn offered(drill: Drill) -> (Int, Channel)? {
  board_of(drill).next.map(it => (it.message.number, copy it.channel))
}

const first_hop =
  "Message 1 is under way from K7A to K7B on 146.550. A controller has to end the call first."

test "hops take the side frequencies in order, and then the main one, which stops every call" {
  play(() => {
    drill = start_line([(0, 2), (2, 3), (4, 5), (6, 7)])
    call_on(drill, 1, to: 1, on_550)
    call_on(drill, 2, to: 3, on_580)
    call_on(drill, 3, to: 5, on_main)
    lines = drill.ann.send(Server.logbook.list(drill.net)).map(line => copy line.text)
    expect lines[lines.size - 3..] == [
      "Message 1 was called, to go from K7A to K7B on 146.550.",
      "Message 2 was called, to go from K7C to K7D on 146.580.",
      "Message 3 was called, to go from K7E to K7F.",
    ]

    third_hop = "Message 3 is under way from K7E to K7F."
    expect call_on(drill, 4, to: 7, on_main) fails e and e.message.starts_with(third_hop)
    record(drill, 2)
    expect call_on(drill, 4, to: 7, on_580) fails e and e.message.starts_with(third_hop)
    expect offered(drill) is none
    record(drill, 3)
    expect offered(drill) == (4, on_580)
    call_on(drill, 4, to: 7, on_580)
    expect under_way(drill) == [(1, on_550), (4, on_580)]
  })
}

test "a message waits for a busy station, and holds up only less urgent ones" with test_tabs {
  play(() => {
    drill = start_line([(0, 1), (1, 2), (2, 0), (4, 5)])
    call_on(drill, 1, to: 1, on_550)
    desk = drill.controller.open_tab("/nets/{drill.net}")
    expect desk.texts(css(".queue a")) == ["#2", "#3"]
    expect desk.texts(css(".queue .waits")) == List.filled(2, "Waiting for K7B, which is busy.")
    expect call_on(drill, 2, to: 2, on_580) fails e and e.message == first_hop
    expect call_on(drill, 3, to: 1, on_580) fails e and e.message == first_hop
    expect offered(drill) == (4, on_580)

    drill.controller.send(Server.corrections.set_urgency(corrections.seen(drill, 3), :priority))
    wait(2s)
    expect desk.texts(css(".idle")) == ["Message 3 is first, and waits for K7B."]
    expect desk.count(css("button", text: "Call")) == 0
    expect desk.texts(css(".queue a")) == ["#3", "#2", "#4"]
    expect call_on(drill, 4, to: 5, on_580) fails e
      and e.message == "Message 3 is more urgent, so it goes first."

    record(drill, 1)
    expect offered(drill) == (3, on_550)
    call_on(drill, 3, to: 1, on_550)
    expect offered(drill) == (4, on_580)
  })
}

test "a message goes by a free relay that's as short, but never the long way" with test_tabs {
  play(() => {
    drill = start_line([(1, 2), (0, 3), (0, 4)])
    tick_both_ways(drill, 0, 7)
    call_on(drill, 1, to: 2, on_550)
    tab = drill.bo.open_tab("/nets/{drill.net}")
    expect tab.texts(css(".queue .where > *"))
      == ["K7A → K7B → K7C → K7D", "Waiting for K7B, which is busy."]
    expect call_on(drill, 2, to: 7, on_580) fails e
      and e.message == "K7H isn't on a shortest route for this message."
    expect offered(drill) == (3, on_580)
    expect tab.texts(css(".remaining")) == ["4 hops to go: K7A → K7H → K7G → K7F → K7E"]
  })
}

test "an emergency goes on the main frequency, and so does a hop that's heard only one way" {
  play(() => {
    drill = start_line([(0, 1)])
    call_on(drill, 1, to: 1, on_550)
    drill.log(2, 4, :emergency)
    drill.log(6, 7)
    tick(drill.controller, drill.net, listener: 6, speaker: 7, is_heard: false)
    moved = "Nothing was called. That hop would now go on the main frequency."
    expect call_on(drill, 2, to: 3, on_580) fails e and e.message == moved
    for receiver in [3, 4] {
      expect offered(drill) == (2, on_main)
      call_on(drill, 2, to: receiver, on_main)
      expect call_on(drill, 3, to: 7, on_main) fails e
        and e.message.starts_with("Message 2 is under way")
      record(drill, 2)
    }

    expect call_on(drill, 3, to: 7, on_580) fails e and e.message == moved
    expect offered(drill) == (3, on_main) and board_of(drill).next?.is_one_way == true
    call_on(drill, 3, to: 7, on_main)

    // A hop keeps its frequency, whatever is ticked or unticked later.
    tick(drill.controller, drill.net, listener: 6, speaker: 7)
    tick(drill.ann, drill.net, listener: 0, speaker: 1, is_heard: false)
    expect under_way(drill) == [(1, on_550), (3, on_main)]
  })
}

test "of two controllers who call on one frequency at once, one succeeds, and both can record" {
  play(() => {
    drill = start_line([(0, 1), (4, 5), (2, 1)])
    (controllers, to) = ([copy drill.controller, invited("cora", :controller)], [1, 5])
    hops = [0, 1].map(i => hop_on(drill, i + 1, to[i], on_550))
    simulate(only: [], () => {
      replies = tasks.map_index(2, i => controllers[i].post_call(Server.handoffs.call(hops[i])))
      winner = replies.find_where(reply => reply.status() == 200) else panic("both were refused")
      expect replies[1 - winner].contains("Nothing was called. That hop would now go on 146.580.")
      expect offered(drill) == (2 - winner, on_580)
      call_on(drill, 2 - winner, to[1 - winner], on_580)
      its_side = ["146.550", "146.580"][winner]
      expect call_on(drill, 3, to: 1, on_main) fails e
        and e.message == first_hop.replace("146.550", its_side)

      made = [call_of(drill, 1), call_of(drill, 2)]
      _ = tasks.map_index(2, i => controllers[i].send(Server.handoffs.record(made[i])))
      expect [receivers(drill, 1), receivers(drill, 2)] == [["K7B"], ["K7F"]]
    })
  })
}

// K7C can't hear K7B, so the two hops don't want the same frequency.
test "of two controllers who call hops to one station at once, one succeeds" {
  play(() => {
    drill = start_line([(0, 1), (2, 1)], size: 3)
    tick(drill.controller, drill.net, listener: 2, speaker: 1, is_heard: false)
    controllers = [copy drill.controller, invited("cora", :controller)]
    hops = [hop_on(drill, 1, to: 1, on_550), hop_on(drill, 2, to: 1, on_main)]
    simulate(only: [], () => {
      replies = tasks.map_index(2, i => controllers[i].post_call(Server.handoffs.call(hops[i])))
      winner = replies.find_where(reply => reply.status() == 200) else panic("both were refused")
      expect replies[1 - winner].contains("Message {winner + 1} is under way")
      expect under_way(drill) == [(winner + 1, hops[winner].value.channel)]
    })
  })
}

test "calls survive a restart, and ending one leaves the other under way" {
  play(() => {
    drill = start_line([(0, 1), (2, 3)])
    (controller, net_id) = (drill.controller, drill.net)
    call_on(drill, 1, to: 1, on_550)
    call_on(drill, 2, to: 3, on_580)
    before = board_of(drill)
    kill()
    start([])
    expect board_of(drill) == before

    controller.send(Server.stations.set_on_air(net_id, 2, false))
    _ = controller.send(Server.handoffs.not_heard(call_of(drill, 1)))
    expect heard_by_each(controller, net_id)
      == [[1], [2], [1, 3], [2, 4], [3, 5], [4, 6], [5, 7], [6]]
    expect board_of(drill).stranded.map(it => it.message.number) == [1]
    second = corrections.seen(drill, 2)
    for refused in [
      Server.nets.close(Seen.of(Tally { net_id, undelivered: 2 })),
      Server.corrections.withdraw(second),
      Server.corrections.set_urgency(second, :priority),
      Server.corrections.take_back(second),
    ] {
      expect controller.send(refused) fails e
        and e.message.starts_with("Message 2 is under way from K7C to K7D on 146.580.")
    }

    record(drill, 2)
    expect receivers(drill, 2) == ["K7D"]
  })
}

test "a side frequency that's in use can be moved in the list, but not removed or renamed" {
  play(() => {
    drill = start_line([(0, 1), (2, 3)])
    (controller, net_id) = (drill.controller, drill.net)
    call_on(drill, 1, to: 1, on_550)
    refused: List<(Text, List<Text>, Text)> = [
      ("146.520", ["146.580"], first_hop),
      ("146.520", ["146.555", "146.580"], first_hop),
      ("146.520", ["146.550", "2", "3", "4", "5"], "up to four"),
      ("146.520", ["146.550", "146.520"], "has to differ"),
      ("146.520", ["146.550", "Tac 1", " tac 1 "], "has to differ"),
      ("146.580", ["146.550", "146.580"], "has to differ"),
    ]

    for (frequency, sides, reason) in refused {
      reply = set_frequencies(controller, net_id, frequency, sides)
      expect reply.status() == 400 and reply.contains(reason)
    }

    expect set_frequencies(drill.ann, net_id, "146.520", ["147.420", "146.550"]).status() == 403
    expect set_frequencies(controller, net_id, "146.520", ["147.420", "146.550"]).status() == 200
    expect drill.ann.send(Server.logbook.list(net_id)).last()?.text
      == "The net is now “Storm drill” on 146.520, with the side frequencies “147.420”, “146.550”."
    expect call_on(drill, 2, to: 3, on_580) fails e and e.code == "changed_elsewhere"
    expect offered(drill) == (2, Channel.side("147.420"))
    call_on(drill, 2, to: 3, :side("147.420"))
    expect under_way(drill) == [(2, :side("147.420")), (1, on_550)]
  })
}

test "the main frequency may be changed during its hop" {
  play(() => {
    drill = start_line([])
    drill.log(0, 1, :emergency)
    call_on(drill, 1, to: 1, on_main)
    expect set_frequencies(drill.controller, drill.net, "147.000", ["146.550"]).status() == 200
    expect under_way(drill) == [(1, :main("147.000"))]
    record(drill, 1)
    expect receivers(drill, 1) == ["K7B"]
  })
}

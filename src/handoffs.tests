// Calling a hop and ending the call, in a net with one frequency.
import test_tabs { css }
import server/scenarios { kill, start }
import ./corrections
import ./listing { Stop }
import ./main { play }
import ./message_detail
import ./nets { Tally }
import ./stations
import ./testing/accounts { invited }
import ./testing/drills { start_call, start_drill }
import ./testing/requests { heard_by_each, tick }

with scenarios

test "a message is relayed to its addressee, who can then read it, and it goes no further" {
  play(() => {
    drill = start_drill()
    drill.log(0, 1)
    drill.call(1, to: 1)
    recording = Server.handoffs.record(drill.call_of(1))
    expect drill.ann.send(recording) fails e and e.kind is :forbidden
    _ = drill.controller.send(recording)
    expect drill.bo.send(Server.message_detail.one(drill.net, 1)).text == "Send 20 cots"
    expect drill.pass(1, to: 2) fails e and e.message == "Message 1 has been delivered to K7B."
  })
}

const end_it_first =
  "Message 1 is under way from K7A to K7B. A controller has to end the call first."

test "a hop that was called is recorded, despite an emergency, a shorter route or a sign-off" {
  play(() => {
    drill = start_call()
    match each(0..3) {
      0 => drill.log(2, 3, :emergency)
      1 => tick(drill.controller, drill.net, listener: 2, speaker: 0)
      else => drill.ann.send(Server.stations.set_on_air(drill.net, 0, false))
    }

    drill.record(1)
    expect drill.receivers(1) == ["K7B"]
  })
}

fn signs_along(route: [Stop]) -> List<Text> { route.map(stop => copy stop.call_sign) }

test "an emergency waits for the hop that's under way, and then goes first" {
  play(() => {
    drill = start_call()
    drill.log(2, 3, :emergency)
    shown = drill.board().under_way
    expect shown?.message.number == 1 and shown?.outranked_by?.number == 2
    expect drill.call(2, to: 3) fails e and e.message == end_it_first

    drill.record(1)
    expect drill.message(1).holder.call_sign == "K7B" and drill.board().under_way is none
    next = drill.board().queue[0]
    expect next.message.number == 2 and signs_along(next.route) == ["K7C", "K7D"]
    expect drill.call(1, to: 2) fails e
      and e.message == "Message 2 is more urgent, so it goes first."
  })
}

test "a hop stays under way though it could no longer be called, and is then routed afresh" {
  play(() => {
    drill = start_call()
    tick(drill.controller, drill.net, listener: 2, speaker: 0)
    tick(drill.bo, drill.net, listener: 1, speaker: 0, is_heard: false)
    drill.ann.send(Server.stations.set_on_air(drill.net, 0, false))
    (shown, reading) = (drill.board(), Server.message_detail.one(drill.net, 1))
    expect shown.under_way?.message.number == 1 and shown.stranded == [] and shown.queue == []
    expect drill.bo.send(reading).text is none

    drill.record(1)
    expect drill.bo.send(reading).text == "Send 20 cots"
    expect signs_along(drill.board().queue[0].route) == ["K7B", "K7C", "K7D"]
  })
}

test "a hop that isn't heard loses that one direction, and the log says so" {
  play(() => {
    drill = start_call()
    _ = drill.controller.send(Server.handoffs.not_heard(drill.call_of(1)))
    expect heard_by_each(drill.ann, drill.net) == [[1], [], [1], [2]]
    shown = drill.board()
    expect shown.under_way is none and shown.queue == []
    expect shown.stranded.map(it => copy it.message.holder.call_sign) == ["K7A"]
    expect drill.last_lines(2) == [
      "Message 1 was called, to go from K7A to K7B.",
      "Message 1 stays at K7A, since it wasn't heard by K7B.",
    ]
  })
}

test "a call survives a restart, and another controller records it" {
  play(() => {
    drill = start_call()
    call = drill.call_of(1)
    kill()
    start([])
    expect drill.board().under_way?.call == call.value
    _ = invited("cora", :controller).send(Server.handoffs.record(call))
    expect drill.receivers(1) == ["K7B"]
  })
}

test "a call is saved once, with its line, even if the server crashes or its disk fails" {
  play(() => {
    drill = start_drill()
    drill.log(0, 3)
    calling = Server.handoffs.call(drill.hop(1, to: 1))
    same_request = drill.controller.with_header("idempotency-key", "first-call")
    _ = simulate(() => same_request.post_call(calling))
    expect same_request.send(calling) == drill.call_of(1).value
    expect drill.board().under_way?.receiver.call_sign == "K7B"
    expect drill.last_lines(2) == [
      "Message 1 was logged as routine, from K7A for K7D.",
      "Message 1 was called, to go from K7A to K7B.",
    ]
  })
}

test "while a hop is under way its message is left alone, and the net stays open" {
  play(() => {
    drill = start_drill()
    (controller, net) = (drill.controller, drill.net)
    for _ in 0..2 { drill.log(0, 3) }
    drill.call(1, to: 1)
    (first, call) = (drill.seen(1), drill.call_of(1))
    expect drill.ann.send(Server.corrections.withdraw(first)) fails e and e.message == end_it_first
    for refused in [
      Server.corrections.withdraw(first),
      Server.corrections.set_urgency(first, :priority),
      Server.corrections.take_back(first),
      Server.nets.close(Seen.of(Tally { net_id: net, undelivered: 2 })),
    ] {
      expect controller.send(refused) fails e and e.message == end_it_first
    }

    for number in [1, 2] {
      expect drill.call(number, to: 1) fails e and e.message == end_it_first
    }

    // Another message can still be corrected, and so can this one once the call has ended.
    controller.send(Server.corrections.set_urgency(drill.seen(2), :priority))
    controller.send(Server.handoffs.cancel(call))
    drill.ann.send(Server.corrections.withdraw(first))
  })
}

test "a cancelled call moves and unticks nothing, and the hop can be called again" {
  play(() => {
    drill = start_drill()
    drill.log(0, 3)
    before = drill.snapshot()
    drill.call(1, to: 1)
    first = drill.call_of(1)
    expect drill.ann.send(Server.handoffs.cancel(first)) fails e and e.kind is :forbidden
    drill.controller.send(Server.handoffs.cancel(first))
    expect drill.snapshot() == before
    expect drill.last_lines(2) == [
      "Message 1 was called, to go from K7A to K7B.",
      "Message 1 stays at K7A, since its call to K7B was cancelled.",
    ]

    expect signs_along(drill.board().queue[0].route[..2]) == ["K7A", "K7B"]

    // The first call can't be ended again, before the second is made or after.
    ended = "That call has already ended. Nothing was recorded. Message 1 is now at K7A."
    for is_called_again in [false, true] {
      if is_called_again { drill.call(1, to: 1) }
      expected = drill.snapshot()
      expect drill.controller.send(Server.handoffs.record(first)) fails e and e.message == ended
      expect drill.controller.send(Server.handoffs.not_heard(first)) fails e and e.message == ended
      expect drill.controller.send(Server.handoffs.cancel(first)) fails e and e.message == ended
      expect drill.snapshot() == expected
    }
  })
}

test "a call that's out of order is refused, with the reason" {
  play(() => {
    drill = start_drill()
    drill.log(1, 3, :routine)
    expect drill.pass(1, to: 3) fails e and e.message == "K7D isn't ticked as hearing K7B."
    expect drill.pass(1, to: 0) fails e and e.message.starts_with("K7A isn't on a shortest route")
    expect drill.pass(1, to: 4) fails e and e.kind is :not_found

    drill.log(0, 1, :welfare)
    expect drill.pass(1, to: 2) fails e
      and e.message == "Message 2 is more urgent, so it goes first."
    drill.pass(2, to: 1)
    drill.controller.send(Server.stations.set_on_air(drill.net, 2, false))
    expect drill.pass(1, to: 2) fails e and e.message == "K7C has signed off."
    expect drill.receivers(1) == []
  })
}

test "a handoff is saved once, even if the server crashes or its disk fails" {
  play(() => {
    drill = start_call()
    recording = Server.handoffs.record(drill.call_of(1))
    same_call = drill.controller.with_header("idempotency-key", "first-hop")
    _ = simulate(() => same_call.post_call(recording))
    _ = same_call.send(recording)
    kill()
    start([])
    expect drill.receivers(1) == ["K7B"] and drill.message(1).holder.call_sign == "K7B"
  })
}

// ## Through the page

test "a controller who calls a hop while another is under way is told which" with test_tabs {
  play(() => {
    drill = start_call()
    drill.log(2, 3, :emergency)
    desk = drill.controller.open_tab("/nets/{drill.net}/messages/2")
    desk.click("Call hop to K7D")
    expect desk.has_text(css("body"), end_it_first) and desk.is_visible("Waiting at K7C")

    desk.visit("/nets/{drill.net}/messages/1")
    for label in ["Change urgency", "Priority"] { desk.click(label) }
    expect desk.has_text(css("body"), end_it_first)
  })
}

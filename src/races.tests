// Two people act on one hop, station or frequency at the same moment.
import tasks
import server/scenarios
import ./corrections
import ./handoffs
import ./listing { Stop }
import ./main { play }
import ./message_detail
import ./testing/accounts { invited }
import ./testing/drills { on_550, on_580, on_main, start_drill, start_line }
import ./testing/requests { tick }

with scenarios

test "of two controllers who call different messages at once, one is told what's under way" {
  play(() => {
    drill = start_drill()
    for origin in [0, 2] { drill.log(origin, 3) }
    callings = [
      Server.handoffs.call(drill.hop(1, to: 1)),
      Server.handoffs.call(drill.hop(2, to: 3)),
    ]
    expect drill.ann.send(callings[0]) fails e and e.kind is :forbidden
    controllers = [copy drill.controller, invited("cora", :controller)]
    simulate(only: [], () => {
      replies = tasks.map_index(2, i => controllers[i].post_call(callings[i]))
      winner = replies.find_where(reply => reply.status() == 200) else panic("both were refused")
      stations = ["K7A to K7B", "K7C to K7D"][winner]
      expect replies[1 - winner].contains("Message {winner + 1} is under way from {stations}.")

      recording = Server.handoffs.record(drill.call_of(winner + 1))
      answers = tasks.map_index(2, i => controllers[i].post_call(recording))
      first = answers.find_where(reply => reply.status() == 200) else panic("both were refused")
      expect [drill.receivers(1), drill.receivers(2)] == [[["K7B"], []], [[], ["K7D"]]][winner]
      expect answers[1 - first].contains(
        ["1 is now at K7B.", "2 has been delivered to K7D."][winner]
      )
    })
  })
}

test "of two controllers who call one message to different relays at once, one succeeds" {
  play(() => {
    drill = start_drill()
    tick(drill.controller, drill.net, listener: 2, speaker: 0)
    tick(drill.controller, drill.net, listener: 3, speaker: 1)
    drill.log(0, 3)
    controllers = [copy drill.controller, invited("cora", :controller)]
    hops = [drill.hop(1, to: 1), drill.hop(1, to: 2)]
    simulate(only: [], () => {
      replies = tasks.map_index(2, i => controllers[i].post_call(Server.handoffs.call(hops[i])))
      winner = replies.find_where(reply => reply.status() == 200) else panic("both were refused")
      relay = ["K7B", "K7C"][winner]
      expect replies[1 - winner].contains("Message 1 is under way from K7A to {relay}.")

      // Both then record it at once.
      recording = Server.handoffs.record(drill.call_of(1))
      answers = tasks.map_index(2, i => controllers[i].post_call(recording))
      first = answers.find_where(reply => reply.status() == 200) else panic("both were refused")
      expect drill.receivers(1) == [relay]
      expect answers[1 - first].contains("Nothing was recorded. Message 1 is now at {relay}.")
    })
  })
}

test "of a call and a withdrawal of one message at once, one succeeds" {
  play(() => {
    drill = start_drill()
    drill.log(0, 1)
    (calling, withdrawing) =
      (Server.handoffs.call(drill.hop(1, to: 1)), Server.corrections.withdraw(drill.seen(1)))

    simulate(only: [], () => {
      statuses = tasks.map_index(2, i => {
        if i == 0 {
          drill.controller.post_call(calling).status()
        } else {
          drill.ann.post_call(withdrawing).status()
        }
      })

      expect statuses.count(status => status == 200) == 1 and statuses.all(status => status < 500)
      progress = drill.bo.send(Server.message_detail.one(drill.net, 1)).progress
      expect progress
        == if statuses[0] == 200 {
          :under_way(Stop { id: 1, call_sign: "K7B" })
        } else {
          :withdrawn
        }
    })
  })
}

test "of a handoff and a Not heard for one hop at once, one succeeds" {
  play(() => {
    drill = start_drill()
    drill.log(0, 1)
    drill.call(1, to: 1)
    (cora, first_hop) = (invited("cora", :controller), drill.call_of(1))
    simulate(only: [], () => {
      statuses = tasks.map_index(2, i => {
        if i == 0 {
          drill.controller.post_call(Server.handoffs.record(first_hop)).status()
        } else {
          cora.post_call(Server.handoffs.not_heard(first_hop)).status()
        }
      })

      expect statuses.count(status => status == 200) == 1 and statuses.all(status => status < 500)
      progress = drill.bo.send(Server.message_detail.one(drill.net, 1)).progress
      expect progress
        == if statuses[0] == 200 {
          :delivered
        } else {
          :stranded("No station on the air hears K7A.")
        }
    })
  })
}

// ## On side frequencies

test "of two controllers who call on one frequency at once, one succeeds, and both can record" {
  play(() => {
    drill = start_line([(0, 1), (4, 5), (2, 1)])
    (controllers, to) = ([copy drill.controller, invited("cora", :controller)], [1, 5])
    hops = [0, 1].map(i => drill.hop(i + 1, to[i], on_550))
    simulate(only: [], () => {
      replies = tasks.map_index(2, i => controllers[i].post_call(Server.handoffs.call(hops[i])))
      winner = replies.find_where(reply => reply.status() == 200) else panic("both were refused")
      expect replies[1 - winner].contains("Nothing was called. That hop would now go on 146.580.")
      expect drill.offered() == (2 - winner, on_580)
      drill.call(2 - winner, to[1 - winner], on_580)
      its_side = ["146.550", "146.580"][winner]
      expect drill.call(3, to: 1, on_main) fails e
        and e.message
          == "Message 1 is under way from K7A to K7B on {its_side}. A controller has to end the call first."

      made = [drill.call_of(1), drill.call_of(2)]
      _ = tasks.map_index(2, i => controllers[i].send(Server.handoffs.record(made[i])))
      expect [drill.receivers(1), drill.receivers(2)] == [["K7B"], ["K7F"]]
    })
  })
}

// K7C can't hear K7B, so the two hops don't want the same frequency.
test "of two controllers who call hops to one station at once, one succeeds" {
  play(() => {
    drill = start_line([(0, 1), (2, 1)], size: 3)
    tick(drill.controller, drill.net, listener: 2, speaker: 1, is_heard: false)
    controllers = [copy drill.controller, invited("cora", :controller)]
    hops = [drill.hop(1, to: 1, on_550), drill.hop(2, to: 1, on_main)]
    simulate(only: [], () => {
      replies = tasks.map_index(2, i => controllers[i].post_call(Server.handoffs.call(hops[i])))
      winner = replies.find_where(reply => reply.status() == 200) else panic("both were refused")
      expect replies[1 - winner].contains("Message {winner + 1} is under way")
      expect drill.under_way() == [(winner + 1, hops[winner].value.channel)]
    })
  })
}

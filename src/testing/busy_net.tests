// Draws what other people do in a net, for the tests of what has to stay put meanwhile.
import calls { Seen }
import random
import test_tabs { BrowserTab }
import server/scenarios { wait }
import ../../share/urgency { Urgency }
import ../board
import ../corrections
import ../handoffs
import ../station { CallSign, StationDetails }
import ../stations
import ./drills { Drill }
import ./requests { tick }

with scenarios, test_tabs

type Change =
  | check_in
  | sign_off_and_on
  | tick
  | untick_and_tick
  | log
  | call
  | end_a_call
  | clear_the_lists

// Every kind comes in each round.
const round: List<Change> = [
  :check_in, :check_in, :sign_off_and_on, :tick, :untick_and_tick, :log, :log, :log, :log, :call,
  :call, :call, :end_a_call,
]

// Fails if anything that matches `target` moves, as the net goes about its business. The call of
// the message `spared` is left under way.
pub fn expect_to_stay_put(
  tab: BrowserTab,
  target: Str,
  drill: Drill,
  seed: Int,
  spared: Int? = none,
) {
  boxes = tab.bounding_boxes(target)
  var rng = random.new(seed)
  for _ in 0..3 {
    for change in rng.sample(round, round.size) + [Change.clear_the_lists] {
      make(change, drill, edit rng, spared, () => {
        wait(1s)
        expect tab.bounding_boxes(target)[..boxes.size] == boxes
      })
    }
  }
}

// Half of the stations that are picked are K7A or K7B, since those are the ones being watched.
fn pick(edit rng: random.Rng, size: Int) -> Int {
  rng.below(if rng.chance(0.5) { 2 } else { size })
}

fn make(change: Change, drill: Drill, edit rng: random.Rng, spared: Int?, look: fn()) {
  (controller, net) = (drill.controller, drill.net)
  (roster, shown) =
    (controller.send(Server.stations.roster(net)), controller.send(Server.board.of(net)))
  first = pick(edit rng, roster.size)
  drawn = pick(edit rng, roster.size)
  second = if drawn == first { (first + 1) % roster.size } else { drawn }
  match change {
    :check_in => {
      call_sign = CallSign("{"W".repeat(rng.between(5, 10))}{roster.size.zero_pad(2)}")
      details = StationDetails { call_sign, location: "The shelter at the high school" }
      controller.send(Server.stations.check_in_by_voice(net, details))
      drill.tick_both_ways(first, roster.size)
    }
    :sign_off_and_on => {
      for id in [0, first + 1] {
        controller.send(Server.stations.set_on_air(net, id % roster.size, false))
        look()
        controller.send(Server.stations.set_on_air(net, id % roster.size, true))
      }
    }
    :tick => tick(controller, net, first, second, is_heard: not roster[first].hears.has(second))
    :untick_and_tick => {
      for is_heard in [false, true] {
        for (listener, speaker) in [(0, 1), (1, 0)] {
          tick(controller, net, listener, speaker, is_heard)
          look()
        }
      }
    }
    :log => drill.log(first, second, Urgency.all[rng.below(Urgency.all.size)])
    :call => if shown.next is some(next) {
      drill.call(next.message.number, to: next.route[1].id, next.channel)
    }
    :end_a_call => if rng.choice(drill.hops_shown().filter(it => it.message.number != spared))
        is some(hop) {
      _ = controller.send(Server.handoffs.record(Seen.of(hop.call)))
    }
    :clear_the_lists => {
      for message in shown.queue.map(it => copy it.message)
          + shown.stranded.map(it => copy it.message) {
        controller.send(Server.corrections.withdraw(Seen.of(message.position)))
      }
    }
  }

  look()
}

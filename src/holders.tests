// Every undelivered message has exactly one holder, whatever is done in whatever order.
import server/scenarios
import ../share/urgency { Urgency }
import ./board
import ./corrections
import ./main { play }
import ./stations
import ./testing/drills { Drill, start_drill }
import ./testing/requests { tick }

with scenarios

type SmallId = Int where 0 <= it < 4

type Move =
  | tick(listener: SmallId, speaker: SmallId, is_heard: Bool)
  | set_on_air(station: SmallId, is_on_air: Bool)
  | log(origin: SmallId, destination: SmallId, urgency: Urgency)
  | try_handoff(message: SmallId, receiver: SmallId)
  | take_back(message: SmallId)
  | follow_prompt

// Makes the move, and keeps a plain list of the stations that each message has been at.
fn make_move(drill: Drill, edit trails: List<List<Int>>, move: Move) {
  (net, controller) = (drill.net, drill.controller)
  match move {
    :tick(listener, speaker, is_heard) if listener != speaker =>
      tick(controller, net, listener, speaker, is_heard)
    :set_on_air(station, is_on_air) =>
      controller.send(Server.stations.set_on_air(net, station, is_on_air))
    :log(origin, destination, urgency) if origin != destination => {
      drill.log(origin, destination, urgency)
      trails.push([origin])
    }
    :try_handoff(index, receiver) if index < trails.size => {
      drill.pass(index + 1, to: receiver) catch refusal {
        expect refusal.kind is :invalid
        return
      }

      trails[index].push(receiver)
    }
    :take_back(index) if index < trails.size and trails[index].size > 1 => {
      controller.send(Server.corrections.take_back(drill.seen(index + 1)))
      _ = trails[index].pop()
    }
    :follow_prompt => {
      current = controller.send(Server.board.of(net))
      next = current.queue.first() else return
      drill.pass(next.message.number, to: next.route[1].id)
      trails[next.message.number - 1].push(next.route[1].id)
    }
    else => {}
  }
}

test "whatever happens, the board has each undelivered message once, at its holder" (
  moves: List<Move>,
) {
  set_time_limit(10m)
  play(() => {
    drill = start_drill()
    for destination in [3, 2] { drill.log(0, destination) }
    var trails: List<List<Int>> = [[0], [0]]
    for move in moves { make_move(drill, edit trails, move) }

    var expected = List<(Int, Int)>()
    for index, trail in trails {
      holder = trail[trail.size - 1]
      if holder != drill.message(index + 1).destination.id { expected.push((index + 1, holder)) }
    }

    current = drill.bo.send(Server.board.of(drill.net))
    shown = current.queue.map(it => copy it.message) + current.stranded.map(it => copy it.message)
    expect shown.map(message => (message.number, message.holder.id)).sorted() == expected
    expect current.delivered_count == trails.size - expected.size
  })
}

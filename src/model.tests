// Plays random exercises on the server, and on a plain model that's written from NOTES.md. The
// model says which requests are accepted, and what everyone is then shown. It calls none of the
// app's code.
import calls { Seen }
import server/scenarios { TestClient, kill, start }
import ../share/urgency { Urgency }
import ./board
import ./corrections { seen }
import ./handoffs { hop }
import ./hearing { Path }
import ./listing { Called }
import ./logbook
import ./main { play }
import ./message_detail
import ./messages { Drill, new_message, start_drill }
import ./nets { Tally }
import ./stations

type SmallId = Int where 0 <= it < 4

// Ann works the station 0 and Bo the station 1.
type Person = controller | ann | bo

// A message is picked by its place in the model's list.
type Place = Int where 0 <= it < 100

type Ending = record | not_heard | cancel

type Move =
  | tick(listener: SmallId, speaker: SmallId, is_heard: Bool)
  | set_on_air(station: SmallId, is_on_air: Bool)
  | log(origin: SmallId, destination: SmallId, urgency: Urgency)
  | call(message: Place, receiver: SmallId)
  | end(how: Ending, is_for_earlier_call: Bool)
  | take_back(message: Place)
  | set_urgency(message: Place, urgency: Urgency)
  | withdraw(message: Place)
  | set_open(is_open: Bool)

// Has a random move pick one of the messages that there are.
fn Move.among(self, count: Int) -> Move {
  match self {
    :call(at, receiver) => :call(at % count, receiver)
    :take_back(at) => :take_back(at % count)
    :set_urgency(at, urgency) => :set_urgency(at % count, urgency)
    :withdraw(at) => :withdraw(at % count)
    else => self
  }
}

// ## The model

// `trail` has each station that it has been at, from its origin to its holder.
data Slip {
  number: Int,
  trail: List<Int>,
  destination: Int,
  urgency: Urgency,
  is_withdrawn: Bool = false,
}

fn Slip.holder(self) -> Int { @trail[@trail.size - 1] }

fn Slip.is_waiting(self) -> Bool { not @is_withdrawn and @holder() != @destination }

// Each tick is a listener and then a speaker. This begins as `start_drill` does.
data Model {
  is_open: Bool = true,
  ticks: List<(Int, Int)> = [(1, 0), (0, 1), (2, 1), (3, 2)],
  off_air: List<Int> = [],
  slips: List<Slip> = [],
  under_way: (Int, Int)? = none,  // A message's place, and its receiver.
  changes: List<Int> = [],  // The number of the message that each change, call or ending was to.
}

fn Model.hears(self, listener: Int, speaker: Int) -> Bool {
  @ticks.has((listener, speaker)) and not @off_air.has(listener) and not @off_air.has(speaker)
}

fn Model.reaches(self, from: Int, to: Int, hops: Int) -> Bool {
  if hops == 0 { return from == to }
  [0, 1, 2, 3].any(relay => @hears(relay, from) and @reaches(relay, to, hops - 1))
}

fn Model.hops_left(self, slip: Slip) -> Int? {
  [1, 2, 3].first_where(hops => @reaches(slip.holder(), slip.destination, hops))
}

fn Model.is_called(self, at: Int) -> Bool { @under_way is some((called, _)) and called == at }

// The most urgent comes first, and then the oldest.
fn Model.waiting(self, has_route: Bool) -> List<Slip> {
  [Urgency.emergency, :priority, :welfare, :routine].flat_map(urgency => {
    @slips.filter(slip => {
      slip.urgency == urgency
        and slip.is_waiting()
        and not @is_called(slip.number - 1)
        and (@hops_left(slip) is not none) == has_route
    })
  })
}

fn Model.may_call(self, slip: Slip, receiver: Int) -> Bool {
  hops = @hops_left(slip) else return false
  @under_way is none
    and slip.is_waiting()
    and @hears(receiver, slip.holder())
    and @reaches(receiver, slip.destination, hops - 1)
    and @waiting(has_route: true)[0].urgency == slip.urgency
}

fn works(person: Person, station: Int) -> Bool {
  (person, station) is (:controller, _) | (:ann, 0) | (:bo, 1)
}

fn Model.accepts(self, person: Person, move: Move) -> Bool {
  directs = person is :controller
  if not @is_open { return directs and move is :set_open(_) }
  match move {
    :tick(listener, speaker, _) => works(person, listener) and listener != speaker
    :set_on_air(station, _) => works(person, station)
    :log(origin, destination, _) => works(person, origin) and origin != destination
    :call(at, receiver) => directs and @may_call(@slips[at], receiver)
    :end(_, is_for_earlier_call) => directs and @under_way is not none and not is_for_earlier_call
    :take_back(at) | :set_urgency(at, _) | :withdraw(at) if @is_called(at) => false
    :take_back(at) => directs and @slips[at].trail.size > 1 and not @slips[at].is_withdrawn
    :set_urgency(at, _) => directs and @slips[at].is_waiting()
    :withdraw(at) => {
      trail = @slips[at].trail
      @slips[at].is_waiting() and (directs or (trail.size == 1 and works(person, trail[0])))
    }
    :set_open(is_open) => directs and (is_open or @under_way is none)
  }
}

fn Model.apply(edit self, move: Move) {
  slips_before = copy @slips
  match move {
    :tick(listener, speaker, is_heard) => {
      @ticks.retain(tick => tick != (listener, speaker))
      if is_heard { @ticks.push((listener, speaker)) }
    }
    :set_on_air(station, is_on_air) => {
      @off_air.retain(other => other != station)
      if not is_on_air { @off_air.push(station) }
    }
    :log(origin, destination, urgency) =>
      @slips.push(Slip { number: @slips.size + 1, trail: [origin], destination, urgency })
    :call(at, receiver) => {
      @under_way = (at, receiver)
      @changes.push(at + 1)
    }
    :end(how, _) => {
      (at, receiver) = @under_way.take() else panic("nothing is under way")
      if how is :record { @slips[at].trail.push(receiver) } else { @changes.push(at + 1) }
      if how is :not_heard {
        @ticks.retain(tick => tick != (receiver, @slips[at].holder()))
      }
    }
    :take_back(at) => _ = @slips[at].trail.pop()
    :set_urgency(at, urgency) => @slips[at].urgency = urgency
    :withdraw(at) => @slips[at].is_withdrawn = true
    :set_open(is_open) => @is_open = is_open
  }

  for at, slip in @slips {
    if slips_before.get(at) != some(slip) { @changes.push(slip.number) }
  }
}

// ## The server

fn client_of(drill: Drill, person: Person) -> TestClient {
  match person {
    :controller => drill.controller
    :ann => drill.ann
    :bo => drill.bo
  }
}

// `shown_calls` has each call that the board has shown.
fn request(drill: Drill, model: Model, shown_calls: [Called], person: Person, move: Move) {
  (client, net_id) = (client_of(drill, person), drill.net)
  match move {
    :tick(listener, speaker, is_heard) =>
      client.send(Server.hearing.set_heard(Path { net_id, listener, speaker }, is_heard))
    :set_on_air(station, is_on_air) =>
      client.send(Server.stations.set_on_air(net_id, station, is_on_air))
    :log(origin, destination, urgency) =>
      _ = client.send(Server.messages.log(net_id, new_message(origin, destination, urgency)))
    :call(at, receiver) => client.send(Server.handoffs.call(hop(drill, at + 1, to: receiver)))
    :end(how, is_for_earlier_call) => {
      made_up = Called { net_id, number: 1, line: 1 }
      meant = Seen.of(
        shown_calls.get(shown_calls.size - if is_for_earlier_call { 2 } else { 1 }) else made_up
      )
      match how {
        :record => _ = client.send(Server.handoffs.record(meant))
        :not_heard => client.send(Server.handoffs.not_heard(meant))
        :cancel => client.send(Server.handoffs.cancel(meant))
      }
    }
    :take_back(at) => client.send(Server.corrections.take_back(seen(drill, at + 1)))
    :set_urgency(at, urgency) =>
      client.send(Server.corrections.set_urgency(seen(drill, at + 1), urgency))
    :withdraw(at) => client.send(Server.corrections.withdraw(seen(drill, at + 1)))
    :set_open(true) => client.send(Server.nets.reopen(net_id))
    :set_open(false) => {
      undelivered = model.slips.count(slip => slip.is_waiting())
      client.send(Server.nets.close(Seen.of(Tally { net_id, undelivered })))
    }
  }
}

fn play_move(
  drill: Drill,
  edit model: Model,
  edit shown_calls: List<Called>,
  person: Person,
  move: Move,
) {
  request(drill, model, shown_calls, person, move) catch refusal {
    expect refusal.kind is :invalid | :forbidden and not model.accepts(person, move)
    return
  }

  expect model.accepts(person, move)
  model.apply(move)
  if move is :call(_, _) { shown_calls.push(handoffs.called(drill).value) }
}

fn compare_board(drill: Drill, model: Model) {
  shown = drill.bo.send(Server.board.of(drill.net))
  expect shown.under_way.map(it => (it.message.number - 1, it.receiver.id)) == model.under_way
  if shown.under_way is some(it) {
    slip = model.slips[it.message.number - 1]
    more_urgent =
      model.waiting(has_route: true).first_where(other => other.urgency.rank > slip.urgency.rank)
    expect it.message.holder.id == slip.holder() and it.outranked_by?.number == more_urgent?.number
  }

  expect shown.queue.map(it => (it.message.number, it.message.holder.id, some(it.route.size - 1)))
    == model.waiting(has_route: true).map(it => (it.number, it.holder(), model.hops_left(it)))
  expect shown.stranded.map(it => (it.message.number, it.message.holder.id))
    == model.waiting(has_route: false).map(it => (it.number, it.holder()))
  expect shown.delivered_count == model.slips.count(it => it.holder() == it.destination)
}

fn compare_messages(drill: Drill, model: Model) {
  for person in Person.all {
    for slip in model.slips {
      shown = client_of(drill, person).send(Server.message_detail.one(drill.net, slip.number))
      expect shown.trail.map(step => step.receiver.id) == slip.trail[1..]
      expect shown.text
        == if slip.trail.any(id => works(person, id)) { some("Send 20 cots") } else { none }
    }
  }

  lines = drill.ann.send(Server.logbook.list(drill.net)).filter(line => line.topic is :messages)
  expect lines.filter_map(line => line.text.split(' ').list()[1].to_int()) == model.changes
}

// ## The exercises

// Random calls are mostly refused, so a turn can also call the hop that the board prompts, or
// record the one that's under way.
type Turn = follow_prompt | direct(Move) | attempt(Person, Move)
type Turns = List<Turn> where it.size <= 30

test "the server accepts and shows just what a plain model does" (turns: Turns) with scenarios {
  set_time_limit(10m)
  play(() => {
    drill = start_drill()
    var model = Model {}, shown_calls = List<Called>()
    openers: List<Move> = [
      :log(0, 3, :routine), :log(1, 0, :routine), :log(0, 1, :welfare), :log(3, 1, :priority),
    ]
    for move in openers {
      play_move(drill, edit model, edit shown_calls, :controller, move)
    }

    for turn in turns {
      (person, move): (Person, Move) = match turn {
        :follow_prompt if model.under_way is not none => (:controller, :end(:record, false))
        :follow_prompt => {
          shown = drill.bo.send(Server.board.of(drill.net))
          next = shown.queue.first() else continue
          (number, receiver) = (next.message.number, next.route[1].id)
          expect model.may_call(model.slips[number - 1], receiver)
          (:controller, :call(number - 1, receiver))
        }
        :direct(move) => (:controller, move)
        :attempt(person, move) => (person, move)
      }

      play_move(drill, edit model, edit shown_calls, person, move.among(model.slips.size))
      compare_board(drill, model)
    }

    kill()
    start([])
    compare_board(drill, model)
    compare_messages(drill, model)
  })
}

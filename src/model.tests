// Plays random exercises on the server, and on a plain model that's written from NOTES.md. The
// model says which requests are accepted, and what everyone is then shown. It calls none of the
// app's code.
import calls { Edit, Seen }
import server/scenarios { TestClient, kill, start }
import ../share/urgency { Urgency }
import ./board
import ./corrections
import ./handoffs
import ./hearing { Path }
import ./listing { CallId }
import ./logbook
import ./main { play }
import ./message_detail
import ./messages { NewReply }
import ./net { Channel }
import ./nets { Tally }
import ./stations
import ./testing/drills { Drill, start_drill, start_line }
import ./testing/requests { new_message, tick }

// This divides evenly among four stations, or six.
type SmallId = Int where 0 <= it < 12

// Ann works the station 0 and Bo the station 1.
type Person = controller | ann | bo

// A message is picked by its place in the model's list.
type Place = Int where 0 <= it < 100

type Ending = record | not_heard | cancel

type Tac = alfa | bravo | charlie
type Tacs = List<Tac> where it.size <= 3

type Move =
  | tick(listener: SmallId, speaker: SmallId, is_heard: Bool)
  | set_on_air(station: SmallId, is_on_air: Bool)
  | log(origin: SmallId, destination: SmallId, urgency: Urgency)
  | reply(message: Place, urgency: Urgency)
  | call(message: Place, receiver: SmallId, has_wrong_frequency: Bool)
  | end(how: Ending, which: Place, is_for_earlier_call: Bool)
  | take_back(message: Place)
  | set_urgency(message: Place, urgency: Urgency)
  | withdraw(message: Place)
  | set_open(is_open: Bool)
  | set_sides(sides: Tacs)

// Has a random move pick from the messages and the stations that there are.
fn Move.among(self, count: Int, size: Int) -> Move {
  match self {
    :tick(listener, speaker, is_heard) => :tick(listener % size, speaker % size, is_heard)
    :set_on_air(station, is_on_air) => :set_on_air(station % size, is_on_air)
    :log(origin, destination, urgency) => :log(origin % size, destination % size, urgency)
    :reply(at, urgency) => :reply(at % count, urgency)
    :call(at, receiver, is_wrong) => :call(at % count, receiver % size, is_wrong)
    :take_back(at) => :take_back(at % count)
    :set_urgency(at, urgency) => :set_urgency(at % count, urgency)
    :withdraw(at) => :withdraw(at % count)
    else => self
  }
}

// ## The model

// `trail` has each station that it has been at, from its origin to its holder.
data Slip {
  number: Int,
  trail: List<Int>,
  destination: Int,
  urgency: Urgency,
  is_withdrawn: Bool = false,
  answers: Int? = none,
}

fn Slip.holder(self) -> Int { @trail[@trail.size - 1] }

fn Slip.is_waiting(self) -> Bool { not @is_withdrawn and @holder() != @destination }

// A hop that's under way. `side` is none on the main frequency.
data Pair { at: Int, sender: Int, receiver: Int, side: Tac? }

// Each tick is a listener and then a speaker. This begins as `start_drill` does.
data Model {
  stations: List<Int> = [0, 1, 2, 3],
  frequency: Text = "146.520 MHz",
  sides: List<Tac> = [],
  is_open: Bool = true,
  ticks: List<(Int, Int)> = [(1, 0), (0, 1), (2, 1), (3, 2)],
  off_air: List<Int> = [],
  slips: List<Slip> = [],
  under_way: List<Pair> = [],
  changes: List<Int> = [],  // The number of the message that each change, call or ending was to.
}

fn Model.hears(self, listener: Int, speaker: Int) -> Bool {
  @ticks.has((listener, speaker)) and not @off_air.has(listener) and not @off_air.has(speaker)
}

fn Model.reaches(self, from: Int, to: Int, hops: Int) -> Bool {
  if hops == 0 { return from == to }
  @stations.any(relay => @hears(relay, from) and @reaches(relay, to, hops - 1))
}

fn Model.hops_left(self, slip: Slip) -> Int? {
  [1, 2, 3, 4, 5].first_where(hops => @reaches(slip.holder(), slip.destination, hops))
}

fn Model.is_called(self, at: Int) -> Bool { @under_way.any(pair => pair.at == at) }

fn Model.is_in_use(self, side: Tac?) -> Bool { @under_way.any(pair => pair.side == side) }

fn Model.is_busy(self, station: Int) -> Bool {
  @under_way.any(pair => pair.sender == station or pair.receiver == station)
}

fn Model.side_for(self, slip: Slip, receiver: Int) -> Tac? {
  if slip.urgency is :emergency or not @hears(slip.holder(), receiver) { return none }
  @sides.first_where(side => not @is_in_use(side))
}

fn Model.shown_as(self, side: Tac?) -> Channel {
  if @sides.is_empty() { return :only }
  if side is some(tac) { :side(tac.name) } else { :main(@frequency) }
}

// The stations that begin a route with the fewest hops.
fn Model.relays(self, slip: Slip) -> List<Int> {
  hops = @hops_left(slip) else return []
  @stations.filter(id => @hears(id, slip.holder()) and @reaches(id, slip.destination, hops - 1))
}

// The most urgent comes first, and then the oldest.
fn Model.waiting(self, has_route: Bool) -> List<Slip> {
  [Urgency.emergency, :priority, :welfare, :routine].flat_map(urgency => {
    @slips.filter(slip => {
      slip.urgency == urgency
        and slip.is_waiting()
        and not @is_called(slip.number - 1)
        and (@hops_left(slip) is not none) == has_route
    })
  })
}

fn Model.may_call(self, slip: Slip, receiver: Int) -> Bool {
  not @is_in_use(none)
    and slip.is_waiting()
    and not @is_busy(slip.holder())
    and not @is_busy(receiver)
    and @relays(slip).has(receiver)
    and @waiting(has_route: true)[0].urgency == slip.urgency
}

fn works(person: Person, station: Int) -> Bool {
  (person, station) is (:controller, _) | (:ann, 0) | (:bo, 1)
}

fn Slip.text_for(self, person: Person) -> Text? {
  if not @trail.any(id => works(person, id)) { return none }
  if @answers is some(number) { "Re {number}" } else { "Send 20 cots" }
}

fn Model.accepts(self, person: Person, move: Move) -> Bool {
  directs = person is :controller
  if not @is_open { return directs and move is :set_open(_) }
  match move {
    :tick(listener, speaker, _) => works(person, listener) and listener != speaker
    :set_on_air(station, _) => works(person, station)
    :log(origin, destination, _) => works(person, origin) and origin != destination
    :reply(at, _) =>
      works(person, @slips[at].destination) and @slips[at].holder() == @slips[at].destination
    :call(at, receiver, is_wrong) => directs and not is_wrong and @may_call(@slips[at], receiver)
    :end(_, _, is_for_earlier_call) =>
      directs and not @under_way.is_empty() and not is_for_earlier_call
    :take_back(at) | :set_urgency(at, _) | :withdraw(at) if @is_called(at) => false
    :take_back(at) => directs and @slips[at].trail.size > 1 and not @slips[at].is_withdrawn
    :set_urgency(at, _) => directs and @slips[at].is_waiting()
    :withdraw(at) => {
      trail = @slips[at].trail
      @slips[at].is_waiting() and (directs or (trail.size == 1 and works(person, trail[0])))
    }
    :set_open(is_open) => directs and (is_open or @under_way.is_empty())
    :set_sides(sides) => directs and Tac.all.all(tac => {
      sides.count(side => side == tac) <= 1 and (sides.has(tac) or not @is_in_use(tac))
    })
  }
}

fn Model.apply(edit self, move: Move) {
  slips_before = copy @slips
  match move {
    :tick(listener, speaker, is_heard) => {
      @ticks.retain(tick => tick != (listener, speaker))
      if is_heard { @ticks.push((listener, speaker)) }
    }
    :set_on_air(station, is_on_air) => {
      @off_air.retain(other => other != station)
      if not is_on_air { @off_air.push(station) }
    }
    :log(origin, destination, urgency) =>
      @slips.push(Slip { number: @slips.size + 1, trail: [origin], destination, urgency })
    :reply(at, urgency) => {
      (origin, destination) = (@slips[at].destination, @slips[at].trail[0])
      @slips.push(Slip {
        number: @slips.size + 1,
        trail: [origin],
        destination,
        urgency,
        answers: at + 1,
      })
    }
    :call(at, receiver, _) => {
      side = @side_for(@slips[at], receiver)
      @under_way.push(Pair { at, sender: @slips[at].holder(), receiver, side })
      @changes.push(at + 1)
    }
    :end(how, which, _) => {
      Pair { at, receiver, .. } = @under_way.remove(which % @under_way.size)
      if how is :record { @slips[at].trail.push(receiver) } else { @changes.push(at + 1) }
      if how is :not_heard {
        @ticks.retain(tick => tick != (receiver, @slips[at].holder()))
      }
    }
    :take_back(at) => _ = @slips[at].trail.pop()
    :set_urgency(at, urgency) => @slips[at].urgency = urgency
    :withdraw(at) => @slips[at].is_withdrawn = true
    :set_open(is_open) => @is_open = is_open
    :set_sides(sides) => @sides = sides
  }

  for at, slip in @slips {
    if slips_before.get(at) != some(slip) { @changes.push(slip.number) }
  }
}

// ## The server

fn client_of(drill: Drill, person: Person) -> TestClient {
  match person {
    :controller => drill.controller
    :ann => drill.ann
    :bo => drill.bo
  }
}

// `shown_calls` has each call that the board has shown.
fn request(drill: Drill, model: Model, shown_calls: [CallId], person: Person, move: Move) {
  (client, net_id) = (client_of(drill, person), drill.net)
  match move {
    :tick(listener, speaker, is_heard) =>
      client.send(Server.hearing.set_heard(Path { net_id, listener, speaker }, is_heard))
    :set_on_air(station, is_on_air) =>
      client.send(Server.stations.set_on_air(net_id, station, is_on_air))
    :log(origin, destination, urgency) =>
      _ = client.send(Server.messages.log(net_id, new_message(origin, destination, urgency)))
    :reply(at, urgency) => _ =
      client.send(Server.messages.reply(net_id, at + 1, NewReply { urgency, text: "Re {at + 1}" }))
    :call(at, receiver, is_wrong) => {
      due = model.side_for(model.slips[at], receiver)
      wrong: Channel = if due is none { :side("alfa") } else { :main(model.frequency) }
      channel = if is_wrong { wrong } else { model.shown_as(due) }
      _ = client.send(Server.handoffs.call(drill.hop(at + 1, to: receiver, channel)))
    }
    :end(how, which, is_for_earlier_call) => {
      current = model.under_way.filter_map(pair => {
        shown_calls.last_where(it => it.number == pair.at + 1).map(it => copy it)
      })

      choices = if is_for_earlier_call {
        shown_calls.filter(it => not current.has(it))
      } else {
        current
      }

      made_up = CallId { net_id, number: 1, line: 1 }
      meant = Seen.of(if choices.is_empty() { made_up } else { choices[which % choices.size] })
      match how {
        :record => _ = client.send(Server.handoffs.record(meant))
        :not_heard => {
          unticked = client.send(Server.handoffs.not_heard(meant))
          Pair { sender, receiver, .. } = model.under_way[which % model.under_way.size]
          expect unticked.map(path => (path.listener, path.speaker))
            == model.ticks.first_where(tick => tick == (receiver, sender))
        }
        :cancel => client.send(Server.handoffs.cancel(meant))
      }
    }
    :take_back(at) => client.send(Server.corrections.take_back(drill.seen(at + 1)))
    :set_urgency(at, urgency) =>
      client.send(Server.corrections.set_urgency(drill.seen(at + 1), urgency))
    :withdraw(at) => client.send(Server.corrections.withdraw(drill.seen(at + 1)))
    :set_sides(sides) => {
      was = client.send(Server.nets.one(net_id)).summary.details
      var now = copy was
      now.side_frequencies = sides.map(side => net.SideFrequency(side.name))
      _ = client.send(Server.nets.update(net_id, Edit.of(was, now)))
    }
    :set_open(true) => client.send(Server.nets.reopen(net_id))
    :set_open(false) => {
      undelivered = model.slips.count(slip => slip.is_waiting())
      client.send(Server.nets.close(Seen.of(Tally { net_id, undelivered })))
    }
  }
}

fn play_move(
  drill: Drill,
  edit model: Model,
  edit shown_calls: List<CallId>,
  person: Person,
  move: Move,
) {
  request(drill, model, shown_calls, person, move) catch refusal {
    expect refusal.kind is :invalid | :forbidden and not model.accepts(person, move)
    return
  }

  expect model.accepts(person, move)
  model.apply(move)
  if move is :call(at, _, _) { shown_calls.push(drill.call_of(at + 1).value) }
}

fn compare_board(drill: Drill, model: Model) {
  shown = drill.bo.send(Server.board.of(drill.net))
  hops = drill.hops_shown().sorted_by(it => it.call.line)
  expect hops.map(it => (it.message.number - 1, it.receiver.id, copy it.channel))
    == model.under_way.map(it => (it.at, it.receiver, model.shown_as(it.side)))
  for it in hops {
    slip = model.slips[it.message.number - 1]
    more_urgent =
      model.waiting(has_route: true).first_where(other => other.urgency.rank > slip.urgency.rank)
    expect it.message.holder.id == slip.holder() and it.outranked_by?.number == more_urgent?.number
  }

  expect shown.queue.map(it => (it.message.number, it.message.holder.id, some(it.route.size - 1)))
    == model.waiting(has_route: true).map(it => (it.number, it.holder(), model.hops_left(it)))
  expect shown.stranded.map(it => (it.message.number, it.message.holder.id))
    == model.waiting(has_route: false).map(it => (it.number, it.holder()))
  expect shown.delivered_count == model.slips.count(it => it.holder() == it.destination)
  compare_prompt(shown, model)
}

fn compare_prompt(shown: board.Board, model: Model) {
  oldest_to_call =
    model.slips.first_where(slip => model.stations.any(id => model.may_call(slip, id)))
  expect shown.next?.message.number == oldest_to_call?.number
  if model.sides.is_empty() {
    expect shown.queue.all(it => it.waits_for is none and it.channel is :only)
    return
  }

  for it in shown.queue {
    (slip, relay) = (model.slips[it.message.number - 1], it.route[1].id)
    free = model.relays(slip).filter(id => not model.is_busy(id))
    if model.is_busy(slip.holder()) {
      expect it.waits_for?.id == slip.holder()
    } else if free.is_empty() {
      expect it.waits_for?.id == relay
    } else {
      expect it.waits_for is none and free.has(relay)
      expect model.hears(slip.holder(), relay) == free.any(id => model.hears(slip.holder(), id))
      expect it.channel == model.shown_as(model.side_for(slip, relay))
    }
  }
}

fn compare_messages(drill: Drill, model: Model) {
  for person in Person.all {
    for slip in model.slips {
      shown = client_of(drill, person).send(Server.message_detail.one(drill.net, slip.number))
      expect shown.trail.map(step => step.receiver.id) == slip.trail[1..]
      expect (shown.message.origin.id, shown.message.destination.id, shown.message.urgency)
        == (slip.trail[0], slip.destination, slip.urgency)
      expect shown.text == slip.text_for(person)
      expect shown.original.map(it => (it.number, copy it.text))
        == slip.answers.map(number => (number, model.slips[number - 1].text_for(person)))
      expect shown.replies.map(it => (it.message.number, it.message.holder.id))
        == model.slips.filter(it => it.answers == slip.number).map(it => (it.number, it.holder()))
    }
  }

  lines = drill.ann.send(Server.logbook.list(drill.net)).filter(line => line.topic is :messages)
  expect lines.filter_map(line => line.text.split(' ').list()[1].to_int()) == model.changes
}

// ## The exercises

// Random calls are mostly refused, so a turn can also call the hop that the board prompts, or
// if there's none, record the oldest that's under way.
type Turn = follow_prompt | direct(Move) | attempt(Person, Move)
type Turns = List<Turn> where it.size <= 30

fn play_exercise(drill: Drill, take model: Model, openers: [Move], turns: [Turn]) {
  var shown_calls = List<CallId>()
  for move in openers {
    play_move(drill, edit model, edit shown_calls, :controller, move)
  }

  for turn in turns {
    (person, move): (Person, Move) = match turn {
      :follow_prompt if drill.bo.send(Server.board.of(drill.net)).next is some(next) => {
        (number, receiver) = (next.message.number, next.route[1].id)
        expect model.may_call(model.slips[number - 1], receiver)
        (:controller, :call(number - 1, receiver, false))
      }
      :follow_prompt => (:controller, :end(:record, 0, false))
      :direct(move) => (:controller, move)
      :attempt(person, move) => (person, move)
    }

    fitted = move.among(model.slips.size, model.stations.size)
    play_move(drill, edit model, edit shown_calls, person, fitted)
    compare_board(drill, model)
  }

  kill()
  start([])
  compare_board(drill, model)
  compare_messages(drill, model)
}

test "the server accepts and shows just what a plain model does" (turns: Turns) with scenarios {
  set_time_limit(10m)
  play(() => {
    openers: List<Move> = [
      :log(0, 3, :routine), :log(1, 0, :routine), :log(0, 1, :welfare), :log(3, 1, :priority),
      :log(1, 0, :priority), :call(4, 0, false), :end(:record, 0, false), :reply(4, :routine),
    ]
    play_exercise(start_drill(), Model {}, openers, turns)
  })
}

// Six stations in a ring have room for three hops, and two equally short ways to the far side.
test "so it does with several hops under way" (turns: Turns) with scenarios {
  set_time_limit(10m)
  play(() => {
    drill = start_line([], size: 6, sides: ["alfa", "bravo"])
    drill.tick_both_ways(5, 0)
    ring: List<Int> = [0, 1, 2, 3, 4, 5]
    ticks = ring.flat_map(id => [(id, (id + 1) % 6), ((id + 1) % 6, id)])
    model = Model { stations: ring, frequency: "146.520", sides: [:alfa, :bravo], ticks }
    openers: List<Move> = [
      :log(1, 2, :routine), :log(0, 3, :routine), :log(2, 5, :routine), :log(4, 1, :routine),
      :log(3, 0, :routine), :log(5, 0, :priority), :call(5, 0, false), :end(:record, 0, false),
      :reply(5, :routine), :call(0, 2, false),
    ]
    play_exercise(drill, model, openers, turns)
  })
}

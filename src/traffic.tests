import ../share/urgency { Urgency }
import ./message { Handoff }
import ./testing/rosters { roster_with }

fn logged(number: Int, origin: Int, destination: Int, urgency: Urgency) -> Message {
  Message { number, origin, destination, urgency, logged_at: Moment.epoch() }
}

// Messages can go 0 → 1 → 2 and 0 → 3 → 1, and nothing can go back.
fn sample_roster() -> List<Station> { roster_with(4, [(0, 1), (1, 2), (0, 3), (3, 1)]) }

fn queued(messages: [Message]) -> List<Int> {
  queue(sample_roster(), messages).map(routed => routed.message.number)
}

expect queued([]) == [] and stranded([], []) == []

test "the most urgent goes first, and then the oldest, even if it has further to go" {
  expect queued([
    logged(5, 0, 1, :priority),
    logged(1, 0, 1, :routine),
    logged(2, 0, 1, :welfare),
    logged(3, 0, 2, :priority),
    logged(4, 0, 2, :emergency),
  ]) == [4, 3, 5, 2, 1]
}

test "an emergency with no route holds nothing up" {
  messages = [logged(1, 2, 0, :emergency), logged(2, 0, 2, :routine)]
  expect queued(messages) == [2] and stranded(sample_roster(), messages) == [copy messages[0]]
  expect objection(sample_roster(), messages, messages[1], 1) is none
}

test "of the messages with no route, the most urgent is listed first, and then the oldest" {
  messages = [
    logged(4, 2, 0, :priority),
    logged(1, 2, 0, :routine),
    logged(2, 1, 0, :priority),
    logged(3, 2, 1, :emergency),
    Message { ..logged(5, 2, 0, :emergency), is_withdrawn: true },
  ]

  expect stranded(sample_roster(), messages).map(message => message.number) == [3, 2, 4, 1]
}

test "a message is routed from its holder, until it's delivered" {
  var message = logged(1, 0, 2, :routine)
  message.handoffs.push(Handoff { sender: 0, receiver: 1, at: Moment.epoch() })
  expect queue(sample_roster(), [copy message])[0].route == [1, 2]
  message.handoffs.push(Handoff { sender: 1, receiver: 2, at: Moment.epoch() })
  expect queued([copy message]) == [] and stranded(sample_roster(), [message]) == []
}

test "a handoff has to be heard, by the fewest hops, and in turn" {
  (roster, routine) = (sample_roster(), logged(1, 0, 2, :routine))
  messages = [copy routine, logged(2, 0, 2, :priority), logged(3, 0, 2, :priority)]
  expect objection(roster, messages, messages[1], 2) == some(:not_heard)
  expect objection(roster, messages, messages[1], 3) == some(:not_on_the_way)
  expect objection(roster, messages, routine, 1) == some(:outranked(messages[1]))
  expect objection(roster, messages, messages[each(1, 2)], 1) is none
}

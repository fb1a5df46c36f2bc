// The board's lists of messages.
import locale
import widgets/relative_time { RelativeTime }
import ../../src/board { Board }
import ../../src/listing { ListedMessage }
import ./message_parts { RouteLine, UrgencyBadge }

pub view BoardLists(net_id: Str, board: Board, is_open: Bool) {
  // While the net is open, the next message is in the prompt.
  rest = board.queue.filter(it => not is_open or some(it.message) != board.next?.message)
  has_prompt = board.next is not none or board.under_way is not none

  if not rest.is_empty() {
    <Group
      title={
        if not is_open { "Left waiting" } else if has_prompt { "After that" } else { "Waiting" }
      }
      count={rest.size}
      class="queue"
    >
      for queued in rest key queued.message.number {
        <Row net_id={net_id} message={queued.message}>
          <RouteLine route={queued.route}/>
          if queued.waits_for is some(busy) {
            <small class="waits">"Waiting for {busy.call_sign}, which is busy."</small>
          }
        </Row>
      }
    </Group>
  }
  if not board.stranded.is_empty() {
    <Group title="No route" count={board.stranded.size} class="stranded">
      for stranded in board.stranded key stranded.message.number {
        <Row net_id={net_id} message={stranded.message}>
          <span>
            "At " <span class="call">{stranded.message.holder.call_sign}</span>
            " for " <span class="call">{stranded.message.destination.call_sign}</span>
          </span>
          <small class="reason">{stranded.reason}</small>
        </Row>
      }
    </Group>
  }
  if board.delivered_count > 0 {
    <Group title="Delivered" count={board.delivered_count} class="delivered">
      for message in board.delivered {
        <Row net_id={net_id} message={message}>
          <span>
            "Reached " <span class="call">{message.destination.call_sign}</span>
            " at {locale.moment_time(message.last_moved_at)}"
          </span>
        </Row>
      }
      if board.delivered_count > board.delivered.size {
        <li class="more"><a href="/nets/{net_id}/messages">"See all the messages"</a></li>
      }
    </Group>
  }
}

view Group(title: Str, count: Int, children: view(), ...section) {
  <section class="card group" ...>
    <h2>"{title} " <span class="badge">"{count}"</span></h2>
    <ol>children()</ol>
  </section>
}

view Row(net_id: Str, message: ListedMessage, children: view()) {
  <li class="message">
    <a href="/nets/{net_id}/messages/{message.number}">"#{message.number}"</a>
    <UrgencyBadge urgency={message.urgency}/>
    <div class="where">children()</div>
    <small>
      if message.holder == message.destination {
        "Took {locale.duration(message.last_moved_at - message.logged_at)}"
      } else {
        <RelativeTime at={message.logged_at} is_past={true}/>
      }
    </small>
  </li>
}

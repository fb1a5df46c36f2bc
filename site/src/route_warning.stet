// The warning that an urgent message has no route, which the board's lists may have far down.
import ../../src/board { Board }

// `keeps_room` is for a controller, whose buttons mustn't move when the warning comes or goes.
pub view RouteWarning(net_id: Str, board: Board, keeps_room: Bool) {
  if board.stranded.first() is some(stranded)
      and stranded.message.urgency is :emergency | :priority {
    message = stranded.message
    <p class="alert danger route-warning" class.steady={keeps_room} role="alert">
      <span>
        <a href="/nets/{net_id}/messages/{message.number}">
          "{message.urgency.label} message {message.number}"
        </a>
        " has no route. {stranded.reason}"
      </span>
    </p>
  } else if keeps_room {
    <p class="route-warning steady all-clear">
      <span>"Nothing urgent is waiting for a route."</span>
    </p>
  }
}

// The warning that an urgent message has no route, which the board's lists may have far down.
import ../../src/access { Standing }
import ../../src/board { Board }

pub view RouteWarning(net_id: Str, board: Board, standing: Standing) {
  // A controller's buttons and a station's boxes mustn't move when the warning comes or goes.
  has_station = standing.own_station is not none
  keeps_room = standing.may_direct or has_station

  if board.stranded.first() is some(stranded)
      and stranded.message.urgency is :emergency | :priority {
    message = stranded.message
    <p
      class="alert danger route-warning"
      class.steady={keeps_room}
      class.tall={has_station}
      role="alert"
    >
      <span>
        <a href="/nets/{net_id}/messages/{message.number}">
          "{message.urgency.label} message {message.number}"
        </a>
        " has no route. {stranded.reason}"
      </span>
    </p>
  } else if keeps_room {
    <p class="route-warning steady all-clear" class.tall={has_station}>
      <span>"Nothing urgent is waiting for a route."</span>
    </p>
  }
}

// The warning that an urgent message has no route, which the board's lists may have far down.
import ../../src/access { Standing }
import ../../src/board { Board }
import ./steady { Notice, SteadyHeight }

pub view RouteWarning(net_id: Str, board: Board, standing: Standing) {
  height = steady_height(standing)

  if board.stranded.first() is some(stranded)
      and stranded.message.urgency is :emergency | :priority {
    message = stranded.message
    <Notice steady_height={height} class="alert danger route-warning" role="alert">
      <a href="/nets/{net_id}/messages/{message.number}">
        "{message.urgency.label} message {message.number}"
      </a>
      " has no route. {stranded.reason}"
    </Notice>
  } else if height is not none {
    <Notice steady_height={height} class="route-warning all-clear">
      "Nothing urgent is waiting for a route."
    </Notice>
  }
}

// Someone with no boxes or buttons below the warning doesn't need it to be steady.
fn steady_height(standing: Standing) -> SteadyHeight? {
  if standing.own_station is not none { return :three_lines }
  if standing.may_direct { :two_lines } else { none }
}

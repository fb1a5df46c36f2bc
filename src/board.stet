// What the board shows: the messages that are next, those with no route, and those that arrived.
import ./access
import ./listing { ListedMessage, Stop }
import ./routing
import ./state { State }
import ./station { Station }
import ./traffic

// `is_one_way` says that the holder can't hear the next station, and so won't hear its reply.
pub data Queued { message: ListedMessage, route: List<Stop>, is_one_way: Bool }

pub data Stranded { message: ListedMessage, reason: Text }

// The first of `queue` goes next. `delivered` has only the latest few, newest first.
pub data Board {
  queue: List<Queued>,
  stranded: List<Stranded>,
  delivered: List<ListedMessage>,
  delivered_count: Int,
}

const recent_deliveries = 3

// This doesn't take the user, so the server works it out once for all the pages that follow it.
export query of(db: State, net_id: Text) -> Board {
  (roster, messages) = (access.roster(db, net_id), access.messages(db, net_id))
  delivered = messages.filter(message => message.is_delivered())
  newest_first = delivered.sorted_by(message => message.last_moved_at()).reversed()
  Board {
    queue: traffic.queue(roster, messages).map(routed => queued(net_id, roster, routed)),
    stranded: traffic.stranded(roster, messages).map(message => Stranded {
      message: listing.listed(net_id, roster, message),
      reason: listing.why_stranded(roster, message),
    }),
    delivered: newest_first[..min(recent_deliveries, delivered.size)].map(
      message => listing.listed(net_id, roster, message)
    ),
    delivered_count: delivered.size,
  }
}

fn queued(net_id: Str, roster: [Station], routed: traffic.Routed) -> Queued {
  Queued {
    message: listing.listed(net_id, roster, routed.message),
    route: listing.stops(roster, routed.route),
    is_one_way: not routing.can_pass(roster, routed.route[1], routed.route[0]),
  }
}

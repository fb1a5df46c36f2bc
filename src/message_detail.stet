// What a message's own screen is sent. privacy.tests allows no other export here, since any export
// of this file could read a message's text by calling `one`. main.stet has to let its routes do so.
import server/backend { User }
import ./access
import ./listing { ListedMessage, Progress, Stop }
import ./state { State }
import ./traffic

pub data Step { sender: Stop, receiver: Stop, at: Moment }

pub data MessageDetail {
  message: ListedMessage,
  progress: Progress,
  text: Text?,  // This is none if the user may not read it.
  trail: List<Step>,
  relays: List<Stop>,  // The stations that begin a shortest route from its holder.
  outranked_by: Int?,
  may_withdraw: Bool,
}

export query one(user: User, db: State, net_id: Text, number: Int) -> MessageDetail {
  (roster, message) = (access.roster(db, net_id), access.message(db, net_id, number))
  MessageDetail {
    message: listing.listed(net_id, roster, message),
    progress: listing.progress(roster, access.net(db, net_id), message),
    text: access.message_text(db, user, net_id, number),
    trail: message.handoffs.map(handoff => Step {
      sender: listing.stop(roster, handoff.sender),
      receiver: listing.stop(roster, handoff.receiver),
      at: handoff.at,
    }),
    relays: listing.stops(roster, traffic.relays(roster, message)),
    outranked_by: traffic.outranking(roster, access.messages(db, net_id), message)?.number,
    may_withdraw: access.net(db, net_id).is_open
      and message.is_waiting()
      and access.withdrawal_refusal(db, user, net_id, message) is none,
  }
}

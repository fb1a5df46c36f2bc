// What a message's own screen is sent. privacy.tests allows no other export here, since any export
// of this file could read a message's text by calling `one`. main.stet has to let its routes do so.
import server/backend { User }
import ./access
import ./listing { ListedMessage, MessageSummary, Progress, Stop }
import ./net { Channel }
import ./state { State }
import ./traffic

pub data Step { sender: Stop, receiver: Stop, at: Moment }

// A station that begins a shortest route from the holder, and the frequency for a hop to it.
pub data Relay { stop: Stop, channel: Channel, is_busy: Bool }

// The message that a reply answers. Reading the reply gives no right to this one's text.
pub data Original { number: Int, text: Text? }

pub data MessageDetail {
  message: ListedMessage,
  progress: Progress,
  text: Text?,  // This is none if the user may not read it.
  original: Original?,
  replies: List<MessageSummary>,  // oldest first
  trail: List<Step>,
  relays: List<Relay>,
  channel: Channel?,  // That of its call, or else of the first hop of its route.
  waits_for: Stop?,
  outranked_by: Int?,
  may_withdraw: Bool,
}

export query one(user: User, db: State, net_id: Text, number: Int) -> MessageDetail {
  (roster, message) = (access.roster(db, net_id), access.message(db, net_id, number))
  (net, messages) = (access.net(db, net_id), access.messages(db, net_id))
  busy = traffic.busy_stations(messages, net)
  planned = traffic.plan(roster, message, busy)
  MessageDetail {
    message: listing.listed(net_id, roster, message),
    progress: listing.progress(roster, net, message, busy: busy),
    text: access.message_text(db, user, net_id, number),
    original: message.reply_to.map(answered => Original {
      number: answered,
      text: access.message_text(db, user, net_id, answered),
    }),
    replies: messages
      .filter(other => other.reply_to == some(number))
      .map(reply => listing.summary(net_id, roster, net, reply)),
    trail: message.handoffs.map(handoff => Step {
      sender: listing.stop(roster, handoff.sender),
      receiver: listing.stop(roster, handoff.receiver),
      at: handoff.at,
    }),
    relays: traffic.relays(roster, message).map(id => Relay {
      stop: listing.stop(roster, id),
      channel: net.channel(traffic.side_for(roster, net, message, id)),
      is_busy: busy.has(id),
    }),
    channel: if net.call_of(number) is some(call) {
      net.channel(call.side)
    } else {
      planned.map(it => net.channel(traffic.side_for(roster, net, message, it.route[1])))
    },
    waits_for: (planned?.waits_for).map(id => listing.stop(roster, id)),
    outranked_by: traffic.outranking(
      roster,
      traffic.uncalled(messages, net.calls),
      message,
    )?.number,
    may_withdraw: net.is_open
      and message.is_waiting()
      and access.withdrawal_refusal(db, user, net_id, message) is none,
  }
}

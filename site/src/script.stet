// The words of a hop: what the controller reads out, and what its two stations are told.
import ../../src/net { Channel }
import ./hops { Part, ShownHop, Stage }

pub fn read_out(hop: ShownHop) -> Text {
  what = "{hop.message.urgency.name} number {hop.message.number}"
  relay_to: Text? = if hop.delivers() { none } else { hop.message.destination.call_sign }
  words(hop.sender().call_sign, what, hop.receiver.call_sign, relay_to, hop.channel)
}

// The longest that she may have to read out, on this side frequency or the main one. It doesn't go
// by who has checked in, since anyone may check in during a call.
pub fn longest(side: Str?) -> Text {
  call_sign = "VE3/WW7WWW/P"
  channel: Channel = if side is some(name) { :side(name) } else { :only }
  words(call_sign, "priority number 999", call_sign, call_sign, channel)
}

fn words(sender: Str, what: Str, receiver: Str, relay_to: Str?, channel: Channel) -> Text {
  relay: Text = if relay_to is some(addressee) { ", for relay to {addressee}" } else { "" }
  passing = "{sender}, pass your {what} to {receiver}{relay}."
  :side(name) = channel else return "“{passing}”"
  "“{sender} and {receiver}, go to {name}. {passing} Then both return.”"
}

// What a hop's panel tells the operator of one of its stations.
pub table cue(part: Part, stage: Stage, channel: Channel) -> Text {
  :sends  | :prompted(_) | _           => "You have this one. Send it when the controller calls you."
  :copies | :prompted(_) | _           => "This one comes to you. Get ready to copy."
  :sends  | :called      | :side(name) => "Go to {name} to send this one."
  :copies | :called      | :side(name) => "Go to {name} to copy this one."
  :sends  | :called      | _           => "You've been called to send this one."
  :copies | :called      | _           => "This one is coming to you now."
}

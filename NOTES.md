# Notes

## Open questions
- **Is "the most urgent goes first" advice to the controller, or a rule?** It's a rule here: the server refuses a handoff that's out of turn. So if an emergency is logged while a routine message is being read out, the routine handoff can't be recorded until the emergency has gone as far as it can. Nor can a hop that did happen be recorded if a new tick has just made a shorter route, or if its sender has just signed off. The board then shows the message at a station that has passed it on. The alternative is to let a controller confirm such a handoff, and log it as out of turn.
- **Does "by the fewest hops" also choose between messages?** Here it only chooses a message's route. Of two that are equally urgent, the older is prompted, so that a distant station isn't starved.
- **Does a hop need an acknowledgement?** Not here. It's enough that the receiver hears the sender, and the prompt warns when the sender won't hear the reply.
- **Who may read a message?** The brief only says that everyone sees where it is. Its text is kept from the stations that it hasn't reached, since the point of the exercise is to get it there by radio.
- **Should anyone be able to join?** They can here, and can then check in to any open net under any free call sign. A stranger's emergencies hold up all other traffic until a controller withdraws them, one at a time, and three accounts can use up a net's 999 messages. Disabling an account leaves its station on the air. Names aren't unique either, so a stranger who joins as "Admin" is shown as that in the log. The alternative is to have staff invite everyone, which is one line in share/joining.stet.
- **Are 400 lines of a net's log enough for an operator?** The brief gives no limit. A higher one lets fewer accounts fill a net.
- **Should the first press after an idle prompt be stopped too?** It isn't here, or a quiet net would take two presses for each message. So if another controller records the last waiting hop and a new message then arrives, a late press records the new message's hop. Undo takes that back.

## Rules that must always hold

### Who may see and do what
- A **visitor** sees nothing until they sign in. Anyone can join, as an operator.
- An **operator** sees every net: its stations, who hears whom, where each message is, and the log. They check in one station to a net, tick what it hears, sign it off, log its messages, and withdraw one that hasn't left it. They can't do any of that for another station.
- A **controller** can do all of that for any station, in any net. Only a controller opens or closes a net, checks in a station that called by voice, links a station to an account, changes an urgency, and records or takes back a handoff. Controllers also invite and disable operators.
- An **admin** is a controller who also gives out roles.
- A message's text can be read only by controllers, and by the operators of the stations that it has been through.

### Routes
- A message passes from one station to another only if the second has been ticked as hearing the first, and both are on the air. That A hears B never means that B hears A.
- A message goes by the fewest hops.
- No message is passed while a more urgent one has a route.
- A message that has no route holds up no other, and is shown as having none.

### Holders
- Every undelivered message has exactly one holder. If two controllers record a handoff of it at once, one is saved, and the other controller is told where the message is now.
- A message is never deleted, and its number, origin, destination, time of logging and text never change.
- A message can be withdrawn, or have its urgency changed, only while it's undelivered. Withdrawing can't be undone.

### The record
- No two stations in a net have the same call sign.
- A net's messages are numbered from 1 as they're logged, so the oldest has the lowest number.
- Every change to a message has a line of its own in the net's log. Each line says truly who made it and when, and is never changed.
- An operator adds at most 400 lines to a net's log, so that no one of them can fill the net. Checking in, signing off or on, changing a call sign, and logging or withdrawing a message each take one. After that a controller has to do those for them, and they can still tick.
- Nothing in a closed net changes until it's reopened.

## Other rules
- The urgencies, from highest to lowest, are emergency, priority, welfare and routine.
- On a message's own screen, a controller may pass it ahead of an equally urgent one, or through another relay that's just as short. Of equally short relays, the prompt prefers one that the sender can hear too.
- A message can only be addressed to a station that has checked in, though it may have signed off since. Its text is optional.
- A station that signs off keeps its ticks and its messages, which have no route until it's back. Stations are never removed. One that was linked to an invitation is shown as "By voice" if that's deleted.
- "Not heard" on the prompt unticks that one direction, and the message is rerouted.
- Taking back a handoff returns the message to the station before, even from its addressee, and even if that station has signed off. The station that loses it can no longer read its text.
- If someone else changes the prompt from one hop to another, a controller's next press of "Record handoff" or "Not heard" is stopped once, since it may have been meant for the earlier hop. Either is refused if its message has changed by the time that it arrives.
- Escape or a click outside a dialog asks before it discards what was entered there. Cancel doesn't ask.
- A call sign is 2 to 12 letters, digits, slashes and hyphens, and is shown in capitals. Nobody checks that it's really the operator's. One that's already in the net can't be claimed, but a controller can link its station to an account.
- The log keeps call signs as they were at the time, and leaves out ticks and messages' texts. The page shows times in the reader's zone, and the download has them in UTC.
- A net takes 100 stations and 999 messages.

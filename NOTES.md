# Notes

## Open questions
None.

## Rules that must always hold

### Who may see and do what
- A **visitor** sees nothing until they sign in, and only someone whom a controller has invited gets an account.
- An **operator** sees every net: its stations, who hears whom, where each message is, and the log. They check in one station to a net, tick what it hears, sign it off, log its messages, reply to those delivered to it, and withdraw one that hasn't left it. They can't do any of that for another station.
- A **controller** can do all of that for any station, in any net. Only a controller opens, edits or closes a net, checks in a station that called by voice, links a station to an account, changes an urgency, calls a hop or ends the call, and takes back a handoff. Controllers also invite and disable operators.
- An **admin** is a controller who also gives out roles.
- A message's text can be read only by controllers, and by the operators of the stations that it has been through. A station loses it if that handoff is taken back, and reading a reply gives no right to the original's text.

### Calling a hop
- A hop is called only if, at that moment, both stations are on the air, the receiver is ticked as hearing the sender, it begins a route with the fewest hops, every more urgent message with a route is already under way, and no hop is under way on the main frequency. That A hears B never means that B hears A.
- No station and no frequency is ever in two hops under way, even when two controllers call at once.
- A message with no route holds up no other, and is shown as having none unless its hop is under way. One that waits for a busy station holds up every less urgent message, and never takes a longer way or shows as having no route for that.
- An emergency goes on the main frequency, and so does a hop whose sender can't hear its receiver. Any other takes the first free side frequency, or the main one if none is free. That's fixed when the hop is called. The call is refused if the controller's screen showed another frequency, or if the message has changed since.
- A net has up to four side frequencies, in order. Each is trimmed, has 1 to 40 characters, and differs from the others and the main one, ignoring case. One that's in use can be moved in the list, but not removed or renamed, even in its case. The main one may be changed during its hop.

### Ending a call
- A hop is under way from when it's called until the call is ended. Meanwhile the sender holds the message, both stations are busy, the message can't be withdrawn, taken back or given another urgency, and the net can't be closed.
- Any controller can always end any call, in any order, whatever has been logged, ticked or signed off since. "Record handoff" moves the message to the called receiver, "Not heard" unticks that one direction, and "Cancel call" does neither. Each leaves the other calls alone. No message moves forward any other way, and no other hop can be marked as not heard.
- "Undo" is offered after "Not heard" only if that removed a tick when it was saved, and puts back just that tick.

### Presses
- A press that was meant for one call never ends another, even of the same hop, and never ends that call in another way. So a controller's next press to end a call is stopped once in each of these cases, and not merely because other calls began or ended:
  - Its place on the board last showed a call that someone else ended or moved, even if the place was idle in between. A call that she made, on the board or on a message's screen, counts as shown there even if it was over before its answer came.
  - Her page never learned whether her own call in that place was saved.
  - Anyone has edited the net or a station during the call, or changed which station is hers. Someone else's check-in isn't an edit.
- The net's traffic never moves a call's buttons or a station's boxes, on the board or on the station's screen, scrolled or not. That covers check-ins, sign-offs, ticks, messages, calls and the warning of no route. Editing the net or a station may move them.
- The warning of no route shows without scrolling. On a phone, so does the notice that a hop is her station's to send or copy.

### Messages
- Every undelivered message has exactly one holder. If two controllers record a handoff of it at once, one is saved, and the other controller is told where the message is now.
- A net's messages are numbered from 1 as they're logged. None is ever deleted, and its number, origin, destination, time of logging and text never change.
- A message can be withdrawn, or have its urgency changed, only while it's undelivered. Withdrawing can't be undone.
- A reply is logged only while the message that it answers is delivered, and goes from that one's addressee to its sender. It always answers that message, even if the delivery is taken back. Logging it changes no other message, and no call.

### The record
- No two stations in a net have the same call sign, and no station is ever removed.
- Every change to a message has a line of its own in the net's log, and so does each call, and how it ended. Each line says truly who made it and when, and is never changed.
- An operator adds at most 400 lines to a net's log, so that no one of them can fill the net. Checking in, signing off or on, changing a call sign, and logging or withdrawing a message each take one. After that a controller has to do those for them, and they can still tick.
- Nothing in a closed net changes until it's reopened.

## Other rules

### What goes next
- The urgencies, from highest to lowest, are emergency, priority, welfare and routine.
- Of the most urgent messages, the oldest that can be called now is prompted, however far it has to go. Of equally short relays, the prompt takes one that's free, and prefers one that the sender can hear too.
- A message waits for its holder if that's busy, or else for its next station if every equally short relay is busy. In a net with side frequencies, the queue and the message's screen say which, as does the prompt if there's nothing to call, and each hop is shown with its frequency.
- On a message's own screen, a controller may call it ahead of an equally urgent one, or through another relay that's just as short. That leads to the board, where a call is ended.
- A call that's refused for a busy station or the main frequency names the hop that's in its way.
- If someone else changes the prompt from one hop or frequency to another, a controller's next "Call" is stopped once, unless a press of her own on the board has gone through since. The first "Call" after an idle prompt isn't stopped, and nor is a call from a message's screen because the message moved on.
- A hop needs no acknowledgement. The prompt warns when the sender won't hear one.
- After a handoff or a "Not heard", the message is routed afresh, and "Undo" doesn't restore the call.
- Taking back a handoff returns the message to the station before, even from its addressee, and even if that station has signed off.

### The board
- A hop on the main frequency takes the prompt's place. Each side frequency has a place of its own below that, even while it's free. Everyone sees each hop under way, with the first queued message if that's more urgent, and its own message is in none of the lists.
- The warning of no route names the most urgent emergency or priority message that has none. It's beside the tabs on a wide screen. On a narrow one it's at the top, where the board keeps two lines for it for a controller, and three for anyone who has a station.
- On a narrow screen, the notice of her own hop comes next, with its frequency once it's called. An operator then has her station and the prompt. A controller has her station after the prompt, and on any screen before the map. What a station holds is listed below its boxes.
- The map marks every hop under way, and the prompted route. An arrow is solid if its stations hear each other, and dashed if not. Before any zooming, it cuts off no call sign on a screen that's 360 pixels wide or more.

### Messages and replies
- A message can only be addressed to a station that has checked in, though it may have signed off since. Its text is optional.
- A reply is an ordinary message, whose urgency starts as the original's. A message can have several, and a reply can be answered in turn. If one is refused because the original is no longer delivered, the form says where that is now, and keeps what was typed.
- A reply's screen links to the message that it answers, and shows that one's text above its own, but no earlier one's. Someone who may read the original sees it even before the reply reaches them, and anyone else is told why it's missing.
- A message's screen lists its own replies, oldest first, each with where it is now, even if it was withdrawn.

### Stations, the log and forms
- A net takes 100 stations and 999 messages.
- A call sign is 2 to 12 letters, digits, slashes and hyphens, and is shown in capitals. Nobody checks that it's really the operator's. One that's already in the net can't be claimed, but a controller can link its station to an account.
- A station that signs off keeps its ticks and its messages, which have no route until it's back. A disabled account's station stays on the air, and one whose invitation is deleted is shown as "By voice".
- The log keeps call signs as they were at the time, and leaves out ticks and messages' texts. It has each change to the side frequencies, a call's line names its side frequency, and a reply's line ends ", in reply to message 1."
- The log shows its authors by name, and names needn't be unique. The page shows times in the reader's zone, and the download has them in UTC.
- Escape or a click outside a dialog asks before it discards what was entered there. Cancel doesn't ask.

# Notes

## Open questions
None.

## Rules that must always hold

### Who may see and do what
- A **visitor** sees nothing until they sign in. Only someone whom a controller has invited gets an account. Those who joined by themselves keep theirs.
- An **operator** sees every net: its stations, who hears whom, where each message is, and the log. They check in one station to a net, tick what it hears, sign it off, log its messages, reply to those delivered to it, and withdraw one that hasn't left it. They can't do any of that for another station.
- A **controller** can do all of that for any station, in any net. Only a controller opens, edits or closes a net, checks in a station that called by voice, links a station to an account, changes an urgency, calls a hop or ends the call, and takes back a handoff. Controllers also invite and disable operators.
- An **admin** is a controller who also gives out roles.
- A message's text can be read only by controllers, and by the operators of the stations that it has been through. That holds on a reply's screen too: reading a reply gives no right to the original's text.

### Routes
- A hop is called only if, at that moment, both stations are on the air, the receiver has been ticked as hearing the sender, it begins a route with the fewest hops, and every more urgent message with a route is already under way.
- That A hears B never means that B hears A.
- A message that has no route holds up no other, and is shown as having none unless its hop is under way.
- Busy stations still count in routes. A message waits for one, and never takes a longer way or shows as having no route for that. It holds up every less urgent message meanwhile.

### Frequencies
- A net has its main frequency, and up to four side frequencies, in order. Each of those is trimmed, has 1 to 40 characters, and differs from the others and the main one, ignoring case. A side frequency that's in use can't be removed or renamed, but the main one may be changed during its hop.
- An emergency goes on the main frequency, and so does a hop whose sender can't hear its receiver. Any other takes the first free side frequency, or the main one if none is free. That's fixed when the hop is called, and the call is refused if the controller's screen showed another.
- While a hop is under way on the main frequency, every call is refused.

### A hop that's under way
- A hop is under way from when it's called until the call is ended. The sender holds the message meanwhile, and it and the receiver are busy.
- No station and no frequency is ever in two hops under way, even when two controllers call at once.
- Any controller can always end any call, in any order, whatever has been logged, ticked, unticked or signed off since. "Record handoff" moves the message to the called receiver, "Not heard" unticks that one direction, and "Cancel call" does neither. Each leaves the other calls alone.
- No message moves forward any other way, and only a hop that's under way can be marked as not heard.
- A press that was meant for one call never ends another, even of the same hop, and even if the answer to her last press was lost. Nor does it end that call in another way.
- A call's buttons stay put while others check in, sign off, tick, log, call or end calls, with or without side frequencies.
- While its hop is under way, a message can't be withdrawn, taken back or given another urgency, and the net can't be closed.

### Ticks
- The net's traffic never moves a station's boxes, on the board or on the station's screen, scrolled or not. That covers check-ins, sign-offs, ticks, messages and calls, including her own station's. Editing the net or a station may move them.
- On a phone, whoever works a station sees without scrolling the warning of no route, and that a hop is hers to send or copy.
- "Undo" never ticks a direction that wasn't ticked just before the press that it undoes. It's offered after "Not heard" only if that removed a tick, going by the tick as it was when the press was saved.

### Holders
- Every undelivered message has exactly one holder. If two controllers record a handoff of it at once, one is saved, and the other controller is told where the message is now.
- A message is never deleted, and its number, origin, destination, time of logging and text never change.
- A message can be withdrawn, or have its urgency changed, only while it's undelivered. Withdrawing can't be undone.

### Replies
- A reply goes from the addressee of the message that it answers to that message's sender, and which message it answers never changes.
- A reply is logged only if the message that it answers is delivered at that moment. Taking back that delivery later leaves its replies as they are.
- Logging a reply changes no other message, and no call.

### The record
- No two stations in a net have the same call sign.
- A net's messages are numbered from 1 as they're logged, so the oldest has the lowest number.
- Every change to a message has a line of its own in the net's log, and so does each call, and how it ended. Each line says truly who made it and when, and is never changed.
- An operator adds at most 400 lines to a net's log, so that no one of them can fill the net. Checking in, signing off or on, changing a call sign, and logging or withdrawing a message each take one. After that a controller has to do those for them, and they can still tick.
- Nothing in a closed net changes until it's reopened.

## Other rules
- The urgencies, from highest to lowest, are emergency, priority, welfare and routine.
- Of the most urgent messages, the oldest that can be called now is prompted, however far it has to go. If busy stations leave nothing to call, the prompt says which message is first, and which station it waits for.
- A message waits for its holder if that's busy, or else for its next station if every equally short relay is busy. In a net with side frequencies, the queue and the message's screen say which, and each hop is shown with its frequency.
- A hop needs no acknowledgement. The prompt warns when the sender won't hear one.
- Everyone's board shows each hop under way, and with it the most urgent queued message if that's more urgent. Its message isn't listed as queued or as having no route. A call that's refused for a busy station or the main frequency names the hop that's in its way.
- The board warns of the most urgent emergency or priority message that has no route. That shows without scrolling, however many side frequencies there are, and moves no call's buttons when it comes or goes. It's beside the tabs on a wide screen. On a narrow one it's at the top, where the board keeps two lines for it for a controller, and three for anyone who has a station.
- On a narrow screen, a notice below that says which hop is the station's own, and once it's called, on which frequency. An operator's station comes next, and then the prompt. A controller's comes after the prompt, and on any screen before the map. The messages that a station holds are listed below its boxes.
- A hop on the main frequency takes the prompt's place. Each side frequency has a place of its own below that, even while it's free.
- The map marks every hop under way, and the prompted route. An arrow is solid if its stations hear each other, and dashed if not. Before any zooming, no call sign is cut off at its edge, on any screen that's 360 pixels wide or more.
- Side frequencies can be reordered while they're in use. Changing only the case of one counts as renaming it. The log has each change to the list, and a call's line names its side frequency.
- On a message's own screen, a controller may call it ahead of an equally urgent one, or through another relay that's just as short. Of equally short relays, the prompt takes one that's free, and prefers one that the sender can hear too.
- A message can only be addressed to a station that has checked in, though it may have signed off since. Its text is optional.
- A reply is an ordinary message, with the next number, its own route and the usual limits. Its urgency starts as the original's, and can be changed. A message can have several replies, and a reply can be answered in turn.
- A reply that's refused because the original is no longer delivered says where that is now, and what was typed stays in the form. It can be logged once the original is delivered again.
- A reply's screen links to the message that it answers, and shows that one's text above its own, but no earlier one's. Someone who may read the original sees it there even before the reply reaches them. Anyone else is told why it's missing, such as a relay that carried only the reply, or the station that replied, if the original's delivery is taken back.
- A message's screen lists its own replies, oldest first, each with where it is now. Withdrawn ones stay listed. The line that logs a reply ends ", in reply to message 1."
- A station that signs off keeps its ticks and its messages, which have no route until it's back. Stations are never removed. One that was linked to an invitation is shown as "By voice" if that's deleted.
- After a handoff or a "Not heard", the message is routed afresh. Undo doesn't restore the call.
- Taking back a handoff returns the message to the station before, even from its addressee, and even if that station has signed off. The station that loses it can no longer read its text.
- If someone else changes the prompt from one hop or frequency to another, a controller's next press of "Call" is stopped once, since it may have been meant for the earlier hop. The first press of "Call" after an idle prompt isn't. A call is refused if its message has changed by the time that it arrives.
- Once a controller's own press on the board has gone through, her next "Call" isn't stopped for an earlier change of the prompt. Nor is a call from a message's screen stopped because the message moved on. A wrong call moves nothing, and can be cancelled.
- If a place on a controller's board showed a call that someone else ended or moved, and now shows another, her next press to end it is stopped once, even if the place was idle in between. A press for a call that has stayed in its place isn't stopped because others began or ended.
- Editing the net or a station may move the buttons of the calls that are under way. So her next press to end one of those is stopped once, whoever made the edit and whether or not they moved. A change of which station is hers counts as an edit, and someone else's check-in doesn't.
- A call that she has made, on the board or on a message's screen, counts as shown in its place even if it was over before its answer came. If her page never learns whether it was saved, her first press to end a call there is stopped once.
- Calling a hop from a message's screen leads to the board, where a call is ended.
- Escape or a click outside a dialog asks before it discards what was entered there. Cancel doesn't ask.
- A call sign is 2 to 12 letters, digits, slashes and hyphens, and is shown in capitals. Nobody checks that it's really the operator's. One that's already in the net can't be claimed, but a controller can link its station to an account.
- People's names needn't be unique. A disabled account's station stays on the air.
- The log keeps call signs as they were at the time, and leaves out ticks and messages' texts. The page shows times in the reader's zone, and the download has them in UTC.
- A net takes 100 stations and 999 messages.

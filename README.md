# Radio Net

A prompter for an amateur radio exercise. Operators check in, tick the stations that they can hear, and log messages. The app draws who hears whom, and tells the controller which message goes next and through which station. She calls each hop and then records its handoff, and everyone sees where the messages are and which have no route. If she lists side frequencies for the net, she can send pairs of stations off to those, and have up to five hops under way at once. A delivered message can be replied to, and the reply shows what it answers. Each net keeps a log, which can be downloaded. NOTES.md has the rules.

    ADMIN_EMAIL=you@example.com ADMIN_PASSWORD=a-long-password stet run --watch

Open http://127.0.0.1:8081, sign in as that admin, and press **Try a practice net**. Running and testing need Node 22.15 or later.

## Inviting operators
Nobody can join by themselves. A controller opens **People**, enters the operator's name and email address under **Invite someone**, and presses **Invite**. The operator is mailed a link, which `stet run` prints instead. They open it within a week, choose a password, and can then sign in and check in. Inviting them again sends a new link, and **Delete** withdraws an invitation that hasn't been used. If the mail relay refuses an invitation, only the server's log tells of it, and the person is listed as invited like any other.

Accounts from when anyone could join still work, so look through People and **Disable** any stranger. An admin makes someone a controller on the same screen. Admins can demote or disable each other.

## What's proved
`stet prove` shows these for every input. They're about the server, and none covers the page, such as which request a button sends. They take Stet's store and its sign-in on trust. Apart from the search for a route, they don't rule out a request that panics or never ends.

- **Routes.** Each station on a route is on the air, and is ticked as hearing the one before. No route has fewer hops, and one is found whenever there is one, whichever stations are busy. In a net with side frequencies, the board's route begins with a busy relay only if every equally short one does. The search always ends, and never panics.
- **Numbering.** A net's stations and messages are numbered with no gaps, and a new message gets a higher number than any before it. Routes, the board and calls are worked out from all of that net's stations and messages, and no others.
- **The board.** It shows each waiting message exactly once, with its true holder, addressee, urgency and call signs. The count of deliveries is right.
  - A hop that's under way is shown with its receiver and its frequency, and with the first message in the queue if that's more urgent.
  - Any other message that has a route is in the queue, with a shortest route and the frequency for its first hop. The rest are listed as having no route. Both lists go by urgency, and then by age.
  - In a net with side frequencies, a message is shown as waiting for a station exactly when its holder is busy, or every station that it could go to next is.
  - The prompt is the oldest of the most urgent queued messages that isn't waiting for a station. There's none while the main frequency is in use.
- **The roster.** It lists a net's stations with their true ticks, and names only accounts that exist. The map is drawn from it.
- **Calling a hop.** A hop is called only if both stations are on the air and free, the receiver hears the holder and lies on a shortest route, every more urgent message with a route is already under way, and the main frequency is free.
  - An emergency or a one-way hop goes on the main frequency. Any other goes on the first free side frequency, or else the main one. The call is refused if it asked for another.
  - The answer names the very call that was made.
  - In an open net, a controller's call of a waiting message is never refused if it meets all of that and her screen is up to date. The prompted hop can always be called.
- **Hops at once.** No station, frequency or message is ever in two hops under way. A call keeps its receiver and its frequency until it ends, and a side frequency stays on the net's list while it's in use. Frequencies go by their names, so "146.55" and "146.550" count as two.
- **Ending a call.** "Record handoff", "Not heard" and "Cancel call" each succeed exactly when the call that they name is still under way. Each ends that call and no other, even a later one of the same hop, so of two at once only one succeeds. That the page names the call which the controller meant is only tested. While a hop is under way, its net can't be closed, and its message changes only by being handed off.
- **One holder.** A message always has exactly one holder. It moves only to the receiver of its hop that's under way, or one hop back. Calling it, taking it back, withdrawing it or changing its urgency succeeds only if it hasn't changed since it was seen.
- **Ticks and messages are saved as asked.** A tick or a "Not heard" sets the one direction that it names. A new message has the origin, addressee and urgency that were given. A handoff, a take-back, a withdrawal or a change of urgency does just that to its message.
  - None of those changes any other message or tick. Nor does calling a hop, cancelling a call, signing a station off or on, editing or linking one, or opening, editing, closing or reopening a net. A station checks in hearing nobody.
  - The answer to "Not heard" names a direction exactly if that was ticked just before, and no longer is. That "Undo" is offered just then, and ticks just that, is only tested.
  - A valid tick is never refused. Nor is a valid new message, while the net has room and its author has a line of the log left.
- **Replies.** A reply is logged only while the message that it answers is delivered, and goes from that one's addressee to its sender. Which message it answers never changes, and an ordinary message never becomes a reply.
  - It answers the message that was named, has the urgency that was given, and changes no other message, no tick and no call.
  - Only the addressee's operator or a controller can reply. In an open net they're never refused while the original is delivered, the net has room and they have a line of the log left.
  - Showing what a reply answers, and listing a message's replies, are only tested.
- **Who changes what.** An operator changes only their own station, logs messages only there, and withdraws only one that hasn't left it. Only a controller opens or changes a net, or makes or ends a call. No operator adds more than 400 lines to a net's log, and each message that they log takes one. Counting their lines is only tested.
- **What's final.** A message is never deleted, readdressed, redated or reworded. A withdrawn one never changes again. A delivered one can't be withdrawn or given another urgency, unless its delivery is first taken back. A closed net's details, stations, messages and log don't change until it's reopened.
- **The log.** Every change to a message, every call and every end of a call gets a new line, which begins with the message's number. Each line is saved with its author's account and its true time, and is never changed. Showing and downloading the log are only tested. Both give the author's name, which whoever invited them typed, and which needn't be unique.
- **A message's text.** The board, the lists of nets, stations and messages, the log and its download give away nothing about a text. A message's screen, whether its own or a reply's, gives it away only to a controller, or to whoever now works a station that it has been at. Logging a message or a reply copies its text nowhere else.
  - This covers the queries that src/privacy.stet lists. That it lists them all is only tested.
  - Other code can't read a text, but could test whether one equals a guess. So the proof doesn't cover the answer to a request that saves something, or how long any request takes.

## What's checked as it runs
The store checks the rules above about saved data again at each change. It also checks these, which aren't proved. That they never stop a valid request is only tested.
- No two stations in a net have the same call sign or the same operator, and a station is never removed.
- A net has at most four side frequencies. Each is trimmed, has 1 to 40 characters, and differs from the others and the main one, ignoring case.
- A tick or a message names only stations of its own net.
- Only a controller can set someone else's name.

A new release tests the rows that it starts with for the numbering, for the stations that they name, for spaces around call signs, for repeated frequencies, and for calls that couldn't be recorded or that share a station or a frequency. It doesn't start if one is wrong. That this test implies what the proofs assume about numbering and calls isn't proved.

## What's only tested
- Everything on the page, including what the list of messages and a message's own screen are sent. Those two use the board's proved helpers.
  - A call's buttons and a station's boxes stay in place under random traffic, on two phones and a laptop, scrolled and not. The warning of no route and an operator's own hop show without scrolling, and the map cuts off no call sign. All of that is measured only in Chromium.
  - A press ends only the call that the controller meant, even after a lost answer, and is stopped once after an edit.
- The wording of refusals, of reasons for having no route, and of the rest of each line of the log. Also which deliveries the board shows as the latest, its warning that a hop under way won't be acknowledged, and that a two-way relay is preferred.
- That texts, call signs and frequencies are saved as they were entered, and that a station is linked to the account that was chosen.
- That other valid requests are accepted, that a text reaches those who may read it, and that no request ends in a panic. src/model.tests compares random exercises with a plain model of the rules.
- That src/privacy.stet names every query about a net, and that src/message_detail.stet has one export. src/privacy.tests fails on any route that's new, until it's in the proof, or is listed there as a mutation or as being about accounts. It takes those lists on trust, and also that each case of the proof calls the query that it names.
- That a visitor sees nothing, that only staff see email addresses, and all of the accounts, including that nobody joins uninvited.
- That a net from before there were side frequencies opens with its call on the main one. src/net.tests starts on test/one_call, which that release wrote.
- That a message from before there were replies isn't one, and can get one. src/message.tests starts on test/no_replies, which that release wrote.
- Controllers acting at once, lost responses, crashes and a failing disk.

`stet test --scripts` runs the tests. It also opens the built page in Chromium, and fills a net and a log to their limits, which needs Python 3.

## The code
- src/ is the server. Start with routing.stet and traffic.stet, which choose routes, frequencies and the order of messages, and handoffs.stet, which calls a hop and ends the call. state.stet has the saved data, rules.stet and invariants.stet have its rules, and access.stet says who may do what.
- site/src/ is the page, which starts in app.stet. aim.stet there knows which call a controller means to end. share/ has what both sides use.
- Add each new query about a net to privacy.stet, and any other new route to privacy.tests.
- Put nothing whose height changes above a call's buttons or a station's boxes. src/testing/busy_net.tests draws the traffic that tests this.
- After changing a saved type, run `stet accept` and commit saved/.

The page uses Stet's look, data_table, zoomable, dialog, menus, toasts, combobox, relative_time and icons. It leaves out these parts:
- `calls.deciding_on` for the buttons that end a call, since it takes whatever comes with a slow answer for her own change.
- tabs, since each of a net's sections has an address, and so is a link.
- combobox for choosing a station, since a select already finds a call sign as it's typed. Nor are the ticks a MultiSelect, since an operator runs down the whole list as stations call.
- sortable for the side frequencies, since four short names are as quickly retyped as dragged.
- shortcuts, since a stray key shouldn't record a handoff.
- panes, since the board's two columns become one on a phone.

## Putting it online
Stet's pages are experimental, and `stet doc KNOWN.pages` lists their known bugs.

For a hosting service, run `stet release --verify --target x86_64-linux-gnu` and then `stet deploy docker`, which adds a Dockerfile and out/backup. Ship everything in out/, and give it these settings. `stet doc DEPLOY BACKUPS` has the rest.
- HOST=0.0.0.0 serves other machines, and PORT is 8080 by default. HOSTS lists the names that people call it by, separated by commas, such as notes.example.com or a router's nas.lan or nas.fritz.box. The server refuses any other, apart from an address or a local name such as localhost.
- STET_BEHIND_PROXY=https says that a proxy in front of it handles TLS. With no proxy, as on a local network, set it to `none`. Passwords and cookies then travel unencrypted.
- DATA is the folder that it saves in, which has to be on a disk that lasts. After the first start, set DATA_THERE=1, so that it won't start empty if that disk is missing. Back it up with `out/backup --from FOLDER --to NEW_FOLDER`, and never with cp. Back up before you upgrade from a release that had no side frequencies, since going back to one takes that backup. So does going back to a release that had no replies, once one has been logged.
- ADMIN_EMAIL and ADMIN_PASSWORD add an admin. Use an address that's yours, since its mail can reset the password. If no admin can sign in, a new address adds another.
- SMTP is the mail relay's HOST:PORT, and SMTP_LOGIN is user:password@HOST if it needs a login. MAIL_FROM is the sender's address, and SITE_URL is where a mail's links lead. Nobody can be invited without mail.

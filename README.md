# Radio Net

A prompter for an amateur radio exercise. Operators check in, tick the stations that they can hear, and log messages. The app draws who hears whom, and tells the controller which message goes next and through which station. She calls each hop and then records its handoff, and everyone sees where the messages are and which have no route. If she lists side frequencies for the net, she can send pairs of stations off to those, and have up to five hops under way at once. A delivered message can be replied to, and the reply shows what it answers. Each net keeps a log, which can be downloaded. NOTES.md has the rules.

    ADMIN_EMAIL=you@example.com ADMIN_PASSWORD=a-long-password stet run --watch

Open http://127.0.0.1:8081, sign in as that admin, and press **Try a practice net**. Running and testing need Node 22.15 or later.

## Inviting operators
Nobody can join by themselves. A controller opens **People**, enters the operator's name and email address under **Invite someone**, and presses **Invite**. The operator is mailed a link, which `stet run` prints instead. They open it within a week, choose a password, and can then sign in and check in. Inviting them again sends a new link, and **Delete** withdraws an invitation that hasn't been used.

Accounts from when anyone could join still work, so look through People and **Disable** any stranger. An admin makes someone a controller on the same screen. Admins can demote or disable each other.

## What's proved
`stet prove` shows these for every input. The proofs stop at what the server saves and what its queries return, so they don't cover the page. They take Stet's store and its sign-in on trust, and apart from the search for a route, they're about calls that return.

- **Routes.** A route only goes to a station that's on the air and ticked as hearing the one before. No route has fewer hops, and one is found whenever there is one, whichever stations are busy. It begins with a busy relay only if every equally short route does. The search always ends, and never panics.
- **Numbering.** No mutation leaves a gap in a net's stations or messages, or gives a message a number that isn't its key. A new message gets a higher number than any before it. Given that, the stations and messages that routing and the checks are handed are exactly the net's saved ones. The claims about the board and about calls rest on this.
- **The board.** It shows each waiting message exactly once, with its true holder, addressee, urgency and call signs. One whose hop is under way is shown as that, with its call, its receiver and its frequency, and with the first in the queue just if that's more urgent. Any other that has a route is in the queue with a shortest route and the frequency for its first hop, and the rest are listed as having none. Both lists go by urgency and then by age. In a net with side frequencies, a message is shown as waiting for a station just if its holder is busy, or else every station that it could go to next is. Of the most urgent in the queue, the prompt is the oldest that isn't waiting for one, and there's none while the main frequency is in use. The count of deliveries is right.
- **The roster.** It lists a net's saved stations with their true ticks, which the map is drawn from, and names only accounts that exist.
- **Calling a hop.** No mutation calls a hop unless both stations are on the air, the receiver hears the message's holder and lies on a shortest route, every more urgent message with a route is already under way, and the main frequency is free. An emergency or a one-way hop goes on the main frequency, and any other on the first free side frequency, or else the main one. That's the frequency that the request named. In an open net, a controller's call of a waiting message is never refused if it meets those, both stations are free and her screen is up to date, and the prompted hop can always be called.
- **Hops at once.** No mutation puts a station, a frequency or a message in two hops under way, alters a call that's under way, or takes a side frequency that's in use off its net's list.
- **Ending a call.** "Record handoff", "Not heard" and "Cancel call" each succeed just if the call that they name is under way, whatever has been saved since it was made. Each ends it and leaves the other calls alone, so of two at once only one can succeed. A call is named by a new line of the log, so a request for one never ends another. That the page names the call which the controller meant is only tested. While a hop is under way, its net isn't closed, and its message changes only by being handed off.
- **One holder.** A message's holder follows from its handoffs, and no mutation moves it except one hop on from its holder, to the receiver of the hop that's under way, or one hop back. A call or a correction succeeds only if the message is unchanged since it was seen.
- **What's saved is what was asked for.** A tick or a "Not heard" changes the one direction that it names. A new message has the origin, addressee and urgency that were given. A handoff or a correction does just what it says to the message that it names. None of those changes any other message or tick, and nor does calling a hop, cancelling a call, or opening, editing, closing or reopening a net. A station checks in hearing nobody, and signing it off or on, editing it or linking it changes no tick and no message. A valid tick is never refused, and nor is a valid new message while the net has room and its author has a line left.
- **Replies.** No mutation logs a reply unless the message that it answers is delivered, and the reply goes from that one's addressee to its sender. Which message it answers never changes, and an ordinary message never becomes a reply. A reply is saved as an answer to the message that was named, with the urgency that was given, and changes no other message, no tick and no call. In an open net, one from the addressee's operator or a controller is never refused while the original is delivered, the net has room and its author has a line left. Anyone else's is always refused. Showing what a reply answers, and listing a message's replies, are only tested.
- **Who changes what.** An operator changes only their own station, and can only log a message there, or withdraw one that hasn't left it. Only a controller opens or changes a net, or makes or ends a call. No operator adds more than 400 lines to a net's log, and each message that they log takes one. Counting their lines is only tested.
- **What's final.** A message is never deleted, readdressed, redated or reworded. A withdrawn one never changes again. A delivered one can't be withdrawn or given another urgency, unless its delivery is first taken back. A closed net's details, stations, messages and log don't change until it's reopened.
- **The log.** Each message that a mutation changes gets a new line in its net's log, which begins with its number. So does one that's called, or whose call ends. Every line has its true author's account and its true time, and is never changed. The name that's shown for an account is whatever its owner chose.
- **A message's text.** Rewording one makes no difference to any result or refusal from the queries that are listed in src/privacy.stet, except on a message's screen, such as its own or a reply's. Even there it makes one only for a controller, or the operator of a station that the reworded message has been at. Logging a message or a reply copies its text to no other table, and only that screen's query, which is alone in src/message_detail.stet, can read a saved one. Code elsewhere could still test whether a text equals a guess, so a query that isn't listed isn't covered, and nor is a mutation's result. That the list is whole is only tested. This says nothing about how long a request takes.

## What's checked as it runs
The store checks the rules above about saved data again at each change. It also checks these, which aren't proved. That they never stop a valid request is only tested.
- No two stations in a net have the same call sign or the same operator, and a station is never removed.
- A net has at most four side frequencies. Each is trimmed, has 1 to 40 characters, and differs from the others and the main one, ignoring case.
- A tick or a message names only stations of its own net.
- Only a controller can set someone else's name.

A new release tests the rows that it starts with for the numbering, for the stations that they name, for spaces around call signs, for repeated frequencies, and for calls that couldn't be recorded or that share a station or a frequency. It doesn't start if one is wrong. That this test implies what the proofs assume about numbering and calls isn't proved.

## What's only tested
- Everything on the page, including that a call's buttons stay in place, that the warning of no route shows without scrolling, and what the list of messages and a message's own screen are sent. Those two use the board's proved helpers.
- The wording of refusals, of reasons for having no route, and of the rest of each line of the log. Also which deliveries the board shows as the latest, its warning that a hop under way won't be acknowledged, and that a two-way relay is preferred.
- That other valid requests are accepted, that a text is saved as it was typed and reaches those who may read it, and that no request ends in a panic. src/model.tests compares random exercises with a plain model of the rules.
- That src/privacy.stet names every query about a net, and that src/message_detail.stet has one export. src/privacy.tests fails on any route that's new, until it's in the proof, or is listed there as a mutation or as being about accounts. It takes those lists on trust, and also that each case of the proof calls the query that it names.
- That a visitor sees nothing, that only staff see email addresses, and all of the accounts, including that nobody joins uninvited.
- That a net from before there were side frequencies opens with its call on the main one. src/net.tests starts on test/one_call, which that release wrote.
- That a message from before there were replies isn't one, and can get one. src/message.tests starts on test/no_replies, which that release wrote.
- Controllers acting at once, lost responses, crashes and a failing disk.

`stet test --scripts` runs the tests. It also opens the built page in Chromium, and fills a net and a log to their limits, which needs Python 3.

## The code
- src/ is the server. Start with routing.stet and traffic.stet, which choose routes, frequencies and the order of messages, and handoffs.stet, which calls a hop and ends the call. state.stet has the saved data, rules.stet and invariants.stet have its rules, and access.stet says who may do what.
- site/src/ is the page, which starts in app.stet. share/ has what both sides use.
- Add each new query about a net to privacy.stet, and any other new route to privacy.tests.
- After changing a saved type, run `stet accept` and commit saved/.

The page uses Stet's look, data_table, zoomable, dialog, menus, toasts, combobox, relative_time and icons. It leaves out these parts:
- tabs, since each of a net's sections has an address, and so is a link.
- combobox for choosing a station, since a select already finds a call sign as it's typed. Nor are the ticks a MultiSelect, since an operator runs down the whole list as stations call.
- sortable for the side frequencies, since four short names are as quickly retyped as dragged.
- shortcuts, since a stray key shouldn't record a handoff.
- panes, since the board's two columns become one on a phone.

## Putting it online
Stet's pages are experimental, and `stet doc KNOWN.pages` lists their known bugs.

For a hosting service, run `stet release --verify --target x86_64-linux-gnu` and then `stet deploy docker`, which adds a Dockerfile and out/backup. Ship everything in out/, and give it these settings. `stet doc DEPLOY BACKUPS` has the rest.
- HOST=0.0.0.0 serves other machines, and PORT is 8080 by default. HOSTS lists the names that people call it by, separated by commas, such as notes.example.com or a router's nas.lan or nas.fritz.box. The server refuses any other, apart from an address or a local name such as localhost.
- STET_BEHIND_PROXY=https says that a proxy in front of it handles TLS. With no proxy, as on a local network, set it to `none`. Passwords and cookies then travel unencrypted.
- DATA is the folder that it saves in, which has to be on a disk that lasts. After the first start, set DATA_THERE=1, so that it won't start empty if that disk is missing. Back it up with `out/backup --from FOLDER --to NEW_FOLDER`, and never with cp. Back up before you upgrade from a release that had no side frequencies, since going back to one takes that backup. So does going back to a release that had no replies, once one has been logged.
- ADMIN_EMAIL and ADMIN_PASSWORD add an admin. Use an address that's yours, since its mail can reset the password. If no admin can sign in, a new address adds another.
- SMTP is the mail relay's HOST:PORT, and SMTP_LOGIN is user:password@HOST if it needs a login. MAIL_FROM is the sender's address, and SITE_URL is where a mail's links lead. Nobody can be invited without mail.

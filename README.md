# Radio Net

A prompter for an amateur radio exercise. Operators check in, tick the stations that they can hear, and log messages. The app draws who hears whom, and tells the controller which message goes next and through which station. She records each handoff, and everyone sees where the messages are and which have no route. Each net keeps a log, which can be downloaded. NOTES.md has the rules, and the questions that the brief left open.

    ADMIN_EMAIL=you@example.com ADMIN_PASSWORD=a-long-password stet run --watch

Open http://127.0.0.1:8081, sign in as that admin, and press **Try a practice net**. Anyone else can join as an operator, with a code that's mailed to them, which `stet run` prints. An admin makes them a controller on the People screen. Admins can demote or disable each other. Running and testing need Node 22.15 or later.

## What's proved
`stet prove` shows these for every input. The proofs are about calls that return, and take Stet's store on trust.

- **Routes.** A route only goes to a station that's on the air and ticked as hearing the one before. No route has fewer hops, and one is found whenever there is one.
- **The queue.** It has every waiting message that has a route, most urgent first and then oldest first. The rest of the waiting messages are exactly those listed as having no route. The first hop in the queue always passes the check of hearing, hops and turn.
- **Handoffs.** No mutation passes a message on unless the receiver hears its holder, lies on a shortest route, and no more urgent message has a route. A handoff that's taken back isn't held to that.
- **One holder.** A message's holder follows from its handoffs, and no mutation moves it except one hop on from its holder, or one hop back. A handoff succeeds only if the message is unchanged since the controller saw it, so of two from the same screen only one can.
- **Who changes what.** An operator changes only their own station, and can only log or withdraw a message there. Only a controller opens or changes a net.
- **The record.** A message is never deleted, readdressed or reworded. Each change to one adds a line to the log, and no line is ever changed. A closed net's details, stations and messages don't change.
- **A message's text.** Only one function can read a saved text, and it gives it only to a controller or to the operator of a station that the message has been at.

## What's only tested
- Everything on the page, the code that gathers a net's stations and messages for the checks above, and the code that turns stations' numbers into call signs, reasons and lines of the log.
- That a valid request is accepted, that a tick is saved for the right pair, and that the search for a route ends without a panic.
- That no reply gives a message's text away by some other means, and that a visitor sees nothing.
- Controllers acting at once, screens that are out of date, lost replies, crashes and a failing disk.
- That call signs are unique in a net, and that its stations are numbered without gaps, which routing relies on. The store checks both on every change.

`stet test --scripts` runs the tests. It also opens the built page in Chromium, and fills a net to its limits, which needs Python 3.

## The code
- src/ is the server. Start with routing.stet and traffic.stet, which choose routes and the next message. state.stet and rules.stet have the saved data and its rules, and access.stet says who may do what.
- site/src/ is the page, which starts in app.stet. share/ has what both sides use.
- After changing a saved type, run `stet accept` and commit saved/.

The page uses Stet's look, data_table, zoomable, dialog, menus, toasts, combobox, relative_time and icons. It leaves out these parts:
- tabs, since each of a net's sections has an address, and so is a link.
- combobox for choosing a station, since a select already finds a call sign as it's typed. Nor are the ticks a MultiSelect, since an operator runs down the whole list as stations call.
- shortcuts, since a stray key shouldn't record a handoff.
- panes, since the board's two columns become one on a phone.

## Putting it online
Stet's pages are experimental, and `stet doc KNOWN.pages` lists their known bugs.

For a hosting service, run `stet release --verify --target x86_64-linux-gnu` and then `stet deploy docker`, which adds a Dockerfile and out/backup. Ship everything in out/, and give it these settings. `stet doc DEPLOY BACKUPS` has the rest.
- HOST=0.0.0.0 serves other machines, and PORT is 8080 by default. HOSTS lists the names that people call it by, separated by commas, such as notes.example.com or a router's nas.lan or nas.fritz.box. The server refuses any other, apart from an address or a local name such as localhost.
- STET_BEHIND_PROXY=https says that a proxy in front of it handles TLS. With no proxy, as on a local network, set it to `none`. Passwords and cookies then travel unencrypted.
- DATA is the folder that it saves in, which has to be on a disk that lasts. After the first start, set DATA_THERE=1, so that it won't start empty if that disk is missing. Back it up with `out/backup --from FOLDER --to NEW_FOLDER`, and never with cp.
- ADMIN_EMAIL and ADMIN_PASSWORD add an admin. Use an address that's yours, since its mail can reset the password. If no admin can sign in, a new address adds another.
- SMTP is the mail relay's HOST:PORT, and SMTP_LOGIN is user:password@HOST if it needs a login. MAIL_FROM is the sender's address, and SITE_URL is where a mail's links lead.

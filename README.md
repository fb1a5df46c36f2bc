# Radio Net

Radio Net is a prompter for an amateur radio exercise. Operators check in, tick the stations that they can hear, and log messages. The app draws who hears whom, and tells the controller which message goes next and through which station. She calls each hop and records its handoff, and everyone sees where the messages are and which have no route.

With side frequencies, she can have up to five hops under way at once. A delivered message can be replied to, and each net keeps a log that can be downloaded. NOTES.md has the rules.

## Passing a message
Start the app with this command, which needs Node 22.15 or later.

    ADMIN_EMAIL=you@example.com ADMIN_PASSWORD=a-long-password stet run --watch

In this example you're the controller, and K7B relays a message from K7A to K7C.

1. Open http://127.0.0.1:8081, and sign in with that address and password.
2. Press **Open a net**, name it "Storm drill", and press **Open the net**.
3. Go to **Stations**. Enter the call sign K7A and press **Check in by voice**, and then do the same for K7B and K7C.
4. Open **K7B** in the list, and tick K7A, since K7B can hear it. Go back to **Stations**, open **K7C**, and tick K7B.
5. Press **Log a message**, choose K7A as the sender and K7C as the addressee, and press **Log it**.
6. Go to **Board**. The prompt gives you the words to read out: “K7A, pass your routine number 1 to K7B, for relay to K7C.” It also warns that K7A won't hear the acknowledgement, since a tick works only one way.
7. Press **Call**, and then **Record handoff**, as you would once K7B had copied it. The prompt now reads “K7B, pass your routine number 1 to K7C.”
8. Press **Call** and **Record handoff** again. The board lists message 1 under **Delivered**.

For a busier net that's already set up, go to **Nets** and press **Try a practice net**.

## Inviting operators
Nobody can join by themselves. A controller opens **People**, enters the operator's name and email address under **Invite someone**, and presses **Invite**. The operator is mailed a link, which `stet run` prints instead. They open it within a week, choose a password, and can then sign in and check in. Inviting them again sends a new link, and **Delete** withdraws an invitation that hasn't been used. If the mail relay refuses an invitation, only the server's log tells of it, and the person is listed as invited like any other.

Accounts from when anyone could join still work, so look through People and **Disable** any stranger. An admin makes someone a controller on the same screen. Admins can demote or disable each other.

## What's proved
`stet prove` shows these for every input. They cover the server and not the page, and they take Stet's store and its sign-in on trust. Apart from the search for a route, they don't rule out a request that panics or never ends.

- **Routes.** A route is found whenever there is one, and none has fewer hops. Each station on it is on the air, and is ticked as hearing the one before.
- **The board.** It shows each waiting message exactly once, at its true holder, as under way, queued or having no route. Of the most urgent queued messages, it prompts the oldest that can be called now.
- **Calling.** In an open net, a controller whose screen is up to date can call a waiting message exactly when the hop begins a shortest route, its stations and the main frequency are free, and no more urgent message with a route is still to be called. So the prompted hop can always be called. An emergency or a one-way hop never goes on a side frequency.
- **Hops at once.** No station, frequency or message is ever in two hops under way. Frequencies go by their names, so "146.55" and "146.550" count as two.
- **Ending a call.** "Record handoff", "Not heard" and "Cancel call" each succeed exactly when the call that they name is still under way, and end no other. So of two at once, only one succeeds.
- **One holder.** A message always has exactly one holder. It moves only to the receiver of its call, or one hop back.
- **Saving.** A tick, a new message or a correction is saved as it was asked for, and changes no other tick or message. A reply goes from a delivered message's addressee to its sender.
- **Who changes what.** An operator changes only their own station, and logs or withdraws messages only there. Only a controller changes a net, or makes or ends a call. An operator adds at most 400 lines to a net's log, though counting their lines is only tested.
- **The record.** A message is never deleted, readdressed or reworded, and nothing in a closed net changes until it's reopened. Every change to a message, every call and every end of a call gets a line in the log, which has its true author and time, and is never changed.
- **A message's text.** The queries that src/privacy.stet lists give a text away only to a controller, or to whoever works a station that it has been at. This doesn't cover the answer to a request that saves something, or how long a request takes.

## What's only tested
`stet test --scripts` runs the tests, and needs Chromium and Python 3. These things are tested, and aren't proved:

- The whole page is only tested. That includes which call a press ends, what "Undo" puts back, and that buttons and boxes stay put. Layout is measured only in Chromium.
- So is what's sent for the list of messages, a message's screen, the log and its download, apart from hiding texts. So are the wording of refusals, reasons and log lines, which deliveries are shown as the latest, a called hop's warning of no acknowledgement, and the preference for a two-way relay.
- Tests show that texts, call signs, frequencies and links to accounts are saved as entered, that a text reaches those who may read it, and that other valid requests are accepted without a panic. src/model.tests compares random exercises with a plain model of the rules.
- Tests cover the accounts, including that a visitor sees nothing, nobody joins uninvited, and only staff see email addresses.
- src/privacy.tests fails on a new route until the proof or the test lists it. It takes those lists on trust.
- Tests also cover controllers who act at once, lost answers, crashes, a failing disk, data from earlier releases, and a net that's filled to its limits.

A few more rules aren't proved, but are checked on every change. A net's call signs, operators and frequencies are all different, its side frequencies keep to their limits, no station is removed, a tick or a message names only its own net's stations, and only a controller sets someone else's name. A new release also checks the rows that it starts with, and won't start if one is wrong. That this check implies all that the proofs assume isn't proved.

## The code
- src/ is the server. Start with routing.stet and traffic.stet, which choose routes, frequencies and the order of messages, and handoffs.stet, which calls a hop and ends the call. state.stet has the saved data, rules.stet and invariants.stet have its rules, and access.stet says who may do what.
- site/src/ is the page, which starts in app.stet. There prompt.stet says what each panel shows, and aim.stet knows which call a controller means to end. Read steady.stet before you add anything to the board. share/ has what both sides use.
- The tests are the .tests files in src/, each named for its subject. The helpers that they share are in src/testing/.
- Add each new query about a net to privacy.stet, and any other new route to privacy.tests.
- After changing a saved type, run `stet accept` and commit saved/.

The page uses Stet's look, data_table, zoomable, dialog, menus, toasts, combobox, relative_time and icons. It leaves out these parts:
- `calls.deciding_on` for the buttons that end a call, since it takes whatever comes with a slow answer for her own change.
- tabs, since each of a net's sections has an address, and so is a link.
- combobox for choosing a station, since a select already finds a call sign as it's typed. Nor are the ticks a MultiSelect, since an operator runs down the whole list as stations call.
- sortable for the side frequencies, since four short names are as quickly retyped as dragged.
- shortcuts, since a stray key shouldn't record a handoff.
- panes, since the board's two columns become one on a phone.

## Putting it online
Stet's pages are experimental, and `stet doc KNOWN.pages` lists their known bugs.

For a hosting service, run `stet release --verify --target x86_64-linux-gnu` and then `stet deploy docker`, which adds a Dockerfile and out/backup. Ship everything in out/, and give it these settings. `stet doc DEPLOY BACKUPS` has the rest.
- HOST=0.0.0.0 serves other machines, and PORT is 8080 by default. HOSTS lists the names that people call it by, separated by commas, such as notes.example.com or a router's nas.lan or nas.fritz.box. The server refuses any other, apart from an address or a local name such as localhost.
- STET_BEHIND_PROXY=https says that a proxy in front of it handles TLS. With no proxy, as on a local network, set it to `none`. Passwords and cookies then travel unencrypted.
- DATA is the folder that it saves in, which has to be on a disk that lasts. After the first start, set DATA_THERE=1, so that it won't start empty if that disk is missing. Back it up with `out/backup --from FOLDER --to NEW_FOLDER`, and never with cp. Back up before you upgrade from a release that had no side frequencies, since going back to one takes that backup. So does going back to a release that had no replies, once one has been logged.
- ADMIN_EMAIL and ADMIN_PASSWORD add an admin. Use an address that's yours, since its mail can reset the password. If no admin can sign in, a new address adds another.
- SMTP is the mail relay's HOST:PORT, and SMTP_LOGIN is user:password@HOST if it needs a login. MAIL_FROM is the sender's address, and SITE_URL is where a mail's links lead. Nobody can be invited without mail.

# Reviews

## 2027-01-09, at d0d4738

I ran the built server, and drove its page in Chromium at phone and laptop sizes.

- **Requests.** A visitor, an operator, a demoted and a disabled account, repeated invitations, ids out of range, odd text and frequencies, and formulas in the download. A repeat across a kill, and a data file cut short. Six clients made 3,000 random requests at once, after which every holder agreed with the log.
- **The page.** Double taps, stale screens and dialogs, slow and lost answers, a restart under an open form, Undo, replies around a take-back, and the warning of no route at eight sizes.
- **The largest net.** With 100 stations in a chain and 999 messages, the board opens in about 4 seconds, and in under 1 if most stations hear each other.

I found nothing wrong in the server. All three bugs are on the page.

### Bugs

**1. If the answer to "Call" is lost, her "Record handoff" can end another controller's call.**
- Input: K7A to K7D lie in a line. Message 1 is from K7A for K7B, and 2 is from K7C for K7D. Cora presses "Call" for 1. That's saved, but its answer is lost. Before her page has recovered, another controller records 1, and calls 2 on the same frequency. Cora then presses "Record handoff", for the hop that she called.
- Right: the press is stopped once, as it is when no answer is lost. NOTES.md says that "a press that was meant for one call never ends another".
- Seen: her board goes straight from prompting 1 to showing 2 under way, and her first press goes through. The log reads "Message 2 was delivered by K7C to K7D", under her name, while that hop is still being passed.
- It happens on the main frequency and on a side one. In a scene, use `desk.set_network(:lost_reply(1))`, click "Call", record 1 and call 2 as the other controller, wait 30 seconds, and click "Record handoff".

**2. Undoing "Not heard" ticks a direction that wasn't ticked before the press.**
- Input: emergency 1 is under way from K7A to K7B, its only route. K7B's operator can't copy, and unticks K7A. The controller presses "Not heard", and then "Undo".
- Right: K7B still doesn't hear K7A, and 1 still has no route. Her press changed no tick, so undoing it should change none.
- Seen: K7B is ticked as hearing K7A again, against what its operator said. The warning "Emergency message 1 has no route" goes, and the prompt offers the same hop. Ticks aren't logged, so nothing records it.

**3. On a phone, the map cuts off long call signs.**
- Input: check in EOC, HOSPITAL-N1, K7C and VE3/K7ABC/P, in that order, and open the board at 390 by 844.
- Right: each is shown whole, since a call sign may have 12 characters, and its end may be all that tells two stations apart.
- Seen: the labels at the right and left read "HOSPITAL-N" and "E3/K7ABC/P". The map can't be zoomed out any further.

### For the owner to decide
I tried each of these. They look deliberate, but could hurt someone.

- **Frequencies are told apart by their spelling.** "146.55" and "146.550" are accepted as two side frequencies, so two pairs can be sent to the same one.
- **"Call" isn't always stopped after someone else changes the hop.** With a call on a side frequency, the prompt showed routine 2, and someone logged an emergency. She recorded the side call and pressed "Call", which called the emergency at once, though NOTES.md says that her next press is stopped. Nor is "Call hop to…" on a message's screen stopped when another controller has moved the message on: a press on the same spot calls its next hop.
- **The limits shut out an emergency too.** An operator who has used 400 lines can't log one. In a net with 999 messages nobody can, even after withdrawing one. Three operators can fill a net between them.
- **Closing a net goes by the number of undelivered messages.** While "Close the net?" said that one hadn't been delivered, that routine one arrived and an emergency was logged. The net closed without a word about it.
- **The log shows its author's name, and not their account.** Names needn't be unique, and the inviter chooses them. Nobody can correct one once the invitation has been used.
- **A relay that carried only a reply isn't shown the question.** That's the open question in NOTES.md, and it works as described there.

## 2027-01-09, at 6de3276

This review looked where the one above didn't, again on the built server and in Chromium. The code is the same, so that one's three bugs are still open.

- **What moves under a finger.** Buttons and ticks while others tick, check in, log and call. Toasts over buttons, the keyboard, crowded panels, and maps of 13 and 14 stations.
- **Forms and tables.** A reload, Back, repeated Escapes, and stations renamed or the net closed under an open form. Two edits of a net at once, linking an account, quick ticks on a slow line, and sorting and searching.
- **Accounts and mail.** A relay that's down, hangs, defers or refuses, and a restart with mail unsent. Links of disabled and deleted invitations, a changed password, a new ADMIN_EMAIL, two people on one browser, and a demotion under an open page.
- **Running it.** Both older data folders, a second server on one folder, an outage of nearly two minutes, nine tabs, and plain HTTP under a local name. I couldn't try a backup, since this machine lacks the tool that `stet deploy docker` needs.
- **A busy net.** With 100 operators, 994 messages, 13 boards open and 80 operators ticking, a call or a handoff showed in about half a second or less.

I found nothing wrong in the server. Both bugs are on the page, and in both a press that follows someone else's change saves the wrong thing.

### Bugs

**1. A call's buttons move while it's under way, so a press for "Not heard" records the handoff.**
- Input: K7A to K7D lie in a line, and emergency 1 is under way from K7A to K7B. The controller is about to press "Not heard" when either of these happens:
  - In a net with one side frequency, HOSPITAL-N1 checks in. Her board is 390 by 844, or 1366 by 768.
  - In a net with none, K7A's operator gets no answer, and unticks K7B. Her board is 390 by 844, or 360 by 740.
- Right: 1 stays at K7A, whether her press counts as "Not heard" or is stopped. NOTES.md keeps a call's buttons still when another call starts or ends, and when the warning comes or goes. It doesn't name these two cases, but the harm is the same.
- Seen: the buttons drop by 49 to 68 pixels, which puts "Record handoff" where "Not heard" was, and her press goes through. The log reads "Message 1 was delivered by K7A to K7B", so an emergency that nobody copied is no longer waiting. She gets the usual toast of a delivery, with "Undo".

**2. On a phone, an operator's ticks move when the prompt changes, so a tap sets another station's.**
- Input: K7A to K7J lie in a line, and no message is waiting. K7A's operator has the board open at 390 by 844, unscrolled, and is about to tick K7F. Someone logs a message from K7E for K7H.
- Right: K7A hears K7B and K7F. Operators tick while hops are being called, and every route goes by their ticks.
- Seen: the boxes drop by two rows, and her tap unticks K7B. K7A then hears nobody, so no message can reach it. Nothing is said, and ticks aren't logged.
- Scrolling doesn't always avoid it. With two side frequencies and the board scrolled by 300 pixels, calling that message lifts the boxes by a row, and a tap for K7D ticks K7F.

### For the owner to decide
- **A controller's side panel can hide its warning.** KE7XOC is passing a message to WA7XMH for relay, on one of two side frequencies. KE7XOC unticks WA7XMH, and an emergency is logged. At 1366 by 900, "is more urgent" is cut off, and "won't hear the acknowledgement" shows only if she scrolls inside the panel.
- **Nobody is told that an invitation wasn't sent.** If the mail relay refuses the address, the person is listed as invited like any other. Only the server's log says so.
- **Six windows at once stall a board that's served by plain HTTP under a local name.** With six showing in one browser, each press took 10 to 22 seconds to be saved. Five are fine, and so are tabs in the background.

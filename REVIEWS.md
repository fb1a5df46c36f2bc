# Reviews

## 2027-01-09, at d0d4738

I ran the built server, and drove its page in Chromium at phone and laptop sizes.

- **Requests.** A visitor, an operator, a demoted and a disabled account, repeated invitations, ids out of range, odd text and frequencies, and formulas in the download. A repeat across a kill, and a data file cut short. Six clients made 3,000 random requests at once, after which every holder agreed with the log.
- **The page.** Double taps, stale screens and dialogs, slow and lost answers, a restart under an open form, Undo, replies around a take-back, and the warning of no route at eight sizes.
- **The largest net.** With 100 stations in a chain and 999 messages, the board opens in about 4 seconds, and in under 1 if most stations hear each other.

I found nothing wrong in the server. All three bugs are on the page.

### Bugs

**1. If the answer to "Call" is lost, her "Record handoff" can end another controller's call.**
- Input: K7A to K7D lie in a line. Message 1 is from K7A for K7B, and 2 is from K7C for K7D. Cora presses "Call" for 1. That's saved, but its answer is lost. Before her page has recovered, another controller records 1, and calls 2 on the same frequency. Cora then presses "Record handoff", for the hop that she called.
- Right: the press is stopped once, as it is when no answer is lost. NOTES.md says that "a press that was meant for one call never ends another".
- Seen: her board goes straight from prompting 1 to showing 2 under way, and her first press goes through. The log reads "Message 2 was delivered by K7C to K7D", under her name, while that hop is still being passed.
- It happens on the main frequency and on a side one. In a scene, use `desk.set_network(:lost_reply(1))`, click "Call", record 1 and call 2 as the other controller, wait 30 seconds, and click "Record handoff".

**2. Undoing "Not heard" ticks a direction that wasn't ticked before the press.**
- Input: emergency 1 is under way from K7A to K7B, its only route. K7B's operator can't copy, and unticks K7A. The controller presses "Not heard", and then "Undo".
- Right: K7B still doesn't hear K7A, and 1 still has no route. Her press changed no tick, so undoing it should change none.
- Seen: K7B is ticked as hearing K7A again, against what its operator said. The warning "Emergency message 1 has no route" goes, and the prompt offers the same hop. Ticks aren't logged, so nothing records it.

**3. On a phone, the map cuts off long call signs.**
- Input: check in EOC, HOSPITAL-N1, K7C and VE3/K7ABC/P, in that order, and open the board at 390 by 844.
- Right: each is shown whole, since a call sign may have 12 characters, and its end may be all that tells two stations apart.
- Seen: the labels at the right and left read "HOSPITAL-N" and "E3/K7ABC/P". The map can't be zoomed out any further.

### For the owner to decide
I tried each of these. They look deliberate, but could hurt someone.

- **Frequencies are told apart by their spelling.** "146.55" and "146.550" are accepted as two side frequencies, so two pairs can be sent to the same one.
- **"Call" isn't always stopped after someone else changes the hop.** With a call on a side frequency, the prompt showed routine 2, and someone logged an emergency. She recorded the side call and pressed "Call", which called the emergency at once, though NOTES.md says that her next press is stopped. Nor is "Call hop to…" on a message's screen stopped when another controller has moved the message on: a press on the same spot calls its next hop.
- **The limits shut out an emergency too.** An operator who has used 400 lines can't log one. In a net with 999 messages nobody can, even after withdrawing one. Three operators can fill a net between them.
- **Closing a net goes by the number of undelivered messages.** While "Close the net?" said that one hadn't been delivered, that routine one arrived and an emergency was logged. The net closed without a word about it.
- **The log shows its author's name, and not their account.** Names needn't be unique, and the inviter chooses them. Nobody can correct one once the invitation has been used.
- **A relay that carried only a reply isn't shown the question.** That's the open question in NOTES.md, and it works as described there.

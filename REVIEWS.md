# Reviews
Each review says what it found at the time. These have been fixed since: the first review's three bugs, the second's bugs 1 and 2, and invitations that outlast their sender. The rest stand.

## 2027-01-08, of 0fb5aef
I called the built server, and ran the page in Chromium. I tried about 50 odd files (line ends, quotes, dates, amounts, cut short, doubled), a visitor and a rider on the desk's routes, nine grants of one day at once, lost replies, restarts, stale screens, two people editing the same fares or complaint, and 20 loads of 47,000 cards (under a second for each load or take-back). I didn't try a real mail relay, or a store from an earlier release.

The cases use the ticket's fares: $3,200, transfers $200, and 110 minutes. "The morning" is 07:00 trunk and 07:30 zonal on 2026-03-04, and "the full day" adds 17:00 trunk and 17:40 zonal. Each tap was charged $3,200 unless it says otherwise.

### Bugs, worst first
**1. A new complaint about the day doesn't stop a grant if another was already open.**
- Input: Ana and Beto each list the morning for one card. A clerk confirms Ana's taps, opens her complaint, and has no reason to wait for Beto's, which is the same. Caro then lists the full day for that card. The clerk presses "Grant $3,000".
- Right: the press is stopped. NOTES.md says "If such a complaint has come in since they looked, the grant is stopped", and it is stopped when Beto's isn't there.
- Seen: the first press grants $3,000. Caro's complaint, which is worth $6,000, can then only get "Already refunded", so the card loses $3,000 for good. The server does the same if Beto withdraws before Caro files.

**2. A supervisor can grant a large refund that was copied from their own load, by taking it back before the clerk saves.**
- Input: a rider lists 07:00 trunk at $3,200. A supervisor loads that tap at $32,000. A clerk presses "Correct…" and types the 32000 that the records show. The supervisor takes the load back. The dialog stays open, and 15 seconds later the clerk presses "Save tap". The supervisor then grants the refund.
- Right: either the save or the grant is stopped. NOTES.md says that nobody grants over $20,000 that rests "on records that they loaded", and its first open question is there to stop just this.
- Seen: the supervisor grants $28,800, with no second person. "Confirm all" does it too, when it's pressed with the records on the screen and arrives after the take-back. With taps of $32,000 and $3,200, and a request that was 5 seconds late or a tab that was briefly offline, the loader granted $31,800.

**3. Match isn't stopped when the records were taken back and others were loaded.**
- Input: a rider lists the morning, the morning is loaded, and a clerk opens the complaint. A supervisor takes the load back, and 15 seconds later loads the full day. The clerk, whose page has stayed open, presses "Match with the records".
- Right: the first press changes nothing and says why. NOTES.md says so for a complaint whose "records changed since the clerk looked", and that's what happens with no take-back, or with no pause after it.
- Seen: the first press matches the new records with no warning. It adds 17:00 and 17:40 in the clerk's name, and the rider can then see them.

### For the owner to decide
I saw each of these. None breaks a written rule, but each could hurt someone.
- **A file that's cut short loads with no warning.** If the morning's last `3200` is cut to `32`, matching proposes "Nothing owed". If the full day is cut after two lines, $3,000 is granted, and loading the whole file afterward only gives "Already refunded".
- **A file that repeats its lines makes a refund.** A day that was charged rightly ($3,200 and $200), with each line there twice, was matched and refunded $3,000.
- **The second person doesn't cover the fares.** A clerk matched nine rightly charged trunk taps. A supervisor set that day's trunk fare to 0, granted $28,800, and removed those fares again.
- **A supervisor can set the operator's records aside.** One took back a colleague's load that showed $3,200, confirmed a rider's $23,200 by hand, and granted $20,000 alone. On a complaint of their own, loading that day themselves also removes a colleague's records, and the clerk gets no notice. That got $3,000 for a day that was charged rightly.
- **Taps from a wrong load outlast it.** After a match and a take-back, the rider still saw the tap that the load had added, and the clerk granted $8,800 where $3,000 was owed. Only the notice warns of that.
- **A double charge across midnight isn't found.** 23:50 and 00:10, each at $3,200, get "Nothing owed" on both days.
- **A free boarding opens the window.** With a feeder fare of 0, a feeder at 06:40 and a trunk bus at 07:00 charged $3,200 propose a refund of $3,000.
- **A clerk's unsent note to the rider is lost** if a new load changes the proposal to "These findings differ from the records".
- **The Refunds search misses a card** that's typed as 1010000123456789 or with dashes, though the desk's search takes both. Someone could conclude that it wasn't refunded.

NOTES.md records these as decided, and they cost what it says:
- A stranger with one right tap out of two was shown the card's whole day by a match. A wrong guess that a clerk confirmed got "Already refunded", even with records.
- A supervisor granted $28,800 on their own finding from a second account. Another raised a refund from $17,600 to $20,800 by taking off an added tap, and granted it.
- A second tap in the same minute, as for a companion, is refunded. An undercharge in the evening cancels the morning's double charge. A day with 51 recorded taps can't be refunded. A second download of a month repeats its refunds.

## 2027-01-08, of 408868b
The code is as the review above found it, so its bugs stand and aren't repeated here. I looked where it didn't, on the built server and in Chromium, and these held up:
- **Mail,** through an SMTP relay on the loopback address that refused one rider, hung, or was down across a restart.
- **Upgrades** of one store through builds of all three earlier releases, with pages left open. Going back a release, and a store that's cut short, are both refused.
- **Accounts:** odd addresses and names, repeated and withdrawn invitations, two supervisors demoting each other at once, and a clerk who is demoted with a complaint open.
- **Pages:** a rider's drafts, a shared device, changing a complaint from two tabs, double clicks, Back and Forward, odd years and addresses, and long text on a phone.
- **Size:** 1,500 riders, 30,000 complaints and 20,000 refunds in a month. The desk's lists, the ledger and the downloads each took about 0.1 seconds or less, and the ledger added up.

I didn't try a relay that needs TLS or a login, or restoring a backup. The fares, "the morning" and "the full day" are as above.

### Bugs, worst first
**1. A rider's second change gets past the clerk's warning, so the wrong card can be refunded.**
- Input: a rider lists the morning for card A, and a clerk opens the complaint. The rider changes the card to B, and the clerk reads "The rider has changed the card, the day or the taps since you opened this. Look them up again." While the clerk looks B up, the rider changes it back to A. The clerk presses "Confirm all 2", and then "Grant $3,000".
- Right: the clerk is told of that change too. NOTES.md says that after a change they "can mark nothing until they choose to check it as it is now", and this clerk never chose.
- Seen: the warning goes away by itself and the buttons come back. Both first presses go through, and A is refunded $3,000. Only the number in the heading shows that it isn't B. Confirming tap by tap does the same.
- If the second change is to a third card, the first warning stays word for word. A clerk who has looked B up then presses "Check it as it is now", confirms and grants, and the third card is refunded.

**2. After "Sign in again", neither Grant nor Match is stopped by what changed meanwhile.**
- Input: Ana lists the morning, and a clerk confirms it and has "Grant $3,000" on the screen. The clerk's session ends, here because they changed their password on another device. Beto lists the full day for that card. The clerk signs in through the dialog, which brings back the same page, and presses Grant.
- Right: the press is stopped. NOTES.md says "If such a complaint has come in since they looked, the grant is stopped". It is stopped if the session doesn't end, or if Beto files before it does.
- Seen: the warning about another complaint is drawn, but the first press grants $3,000. Beto's complaint, which is worth $6,000, can then only get "Already refunded". Unlike in the first bug of the review above, no other complaint was open before.
- In the same way, Match's first press took records that were replaced meanwhile and added two taps, and Grant's first press paid $6,000 after a colleague had added a tap.

**3. The records beside a complaint can leave taps out, with no sign of it.**
- Input: a card's day is loaded with 56 taps, which are its 14 real ones four times over. A clerk opens the complaint and sets "Rows per page" to 10. A supervisor loads the right file, with 14 taps.
- Right: the clerk sees all 14, or a way to the rest. NOTES.md says that staff see the records beside the rider's taps.
- Seen: the table has the first 10, with no count and no next page, until the page is reloaded. Match still uses all 14, so it adds four taps that the clerk wasn't shown.

**4. The summary of a rider's unsent complaint lists a tap twice.**
- Input: a rider types three taps, 07:00, 07:30 and 08:00, and removes the first. They file a complaint about another card from elsewhere, and then reload the form.
- Right: "You typed this earlier" lists 07:30 and 08:00.
- Seen: it lists 07:30, 08:00 and 08:00. "Continue here" brings back the right two, so nothing wrong is sent.

### For the owner to decide
I saw each of these. None breaks a written rule, but each could hurt someone.
- **A supervisor's invitations outlast their account.** One invited another address as a supervisor, and was then disabled. The link still worked, and gave a supervisor's account. So disabling someone who leaves doesn't keep them out, unless their invitations are withdrawn too, and People doesn't say who sent each.
- **Two accounts can have the same name, and the history and the ledger show nothing else.** A second clerk was invited as "cata". Both then said that cata checked and granted $28,800. So a supervisor's second account can pass for a colleague. Each ADMIN_EMAIL is also named "Admin".
- **A change of fares can cancel a refund on its first day.** Transfers rose from $200 to $300. A 00:10 transfer from the night before, charged the old $200, counted as an underpaid full fare. With the morning's double charge, that day's proposal was "Nothing owed" in place of $2,900.
- **Records that contradict a granted refund raise no flag.** A clerk confirmed the morning by hand and granted $3,000. A load then showed that the second tap had cost $200. The complaint didn't show that, and the refund stayed in the month's download for the operator to pay.

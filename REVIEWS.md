# Reviews

## 2027-01-08, of 0fb5aef
I called the built server, and ran the page in Chromium. I tried about 50 odd files (line ends, quotes, dates, amounts, cut short, doubled), a visitor and a rider on the desk's routes, nine grants of one day at once, lost replies, restarts, stale screens, two people editing the same fares or complaint, and 20 loads of 47,000 cards (under a second for each load or take-back). I didn't try a real mail relay, or a store from an earlier release.

The cases use the ticket's fares: $3,200, transfers $200, and 110 minutes. "The morning" is 07:00 trunk and 07:30 zonal on 2026-03-04, and "the full day" adds 17:00 trunk and 17:40 zonal. Each tap was charged $3,200 unless it says otherwise.

### Bugs, worst first
**1. A new complaint about the day doesn't stop a grant if another was already open.**
- Input: Ana and Beto each list the morning for one card. A clerk confirms Ana's taps, opens her complaint, and has no reason to wait for Beto's, which is the same. Caro then lists the full day for that card. The clerk presses "Grant $3,000".
- Right: the press is stopped. NOTES.md says "If such a complaint has come in since they looked, the grant is stopped", and it is stopped when Beto's isn't there.
- Seen: the first press grants $3,000. Caro's complaint, which is worth $6,000, can then only get "Already refunded", so the card loses $3,000 for good. The server does the same if Beto withdraws before Caro files.

**2. A supervisor can grant a large refund that was copied from their own load, by taking it back before the clerk saves.**
- Input: a rider lists 07:00 trunk at $3,200. A supervisor loads that tap at $32,000. A clerk presses "Correct…" and types the 32000 that the records show. The supervisor takes the load back. The dialog stays open, and 15 seconds later the clerk presses "Save tap". The supervisor then grants the refund.
- Right: either the save or the grant is stopped. NOTES.md says that nobody grants over $20,000 that rests "on records that they loaded", and its first open question is there to stop just this.
- Seen: the supervisor grants $28,800, with no second person. "Confirm all" does it too, when it's pressed with the records on the screen and arrives after the take-back. With taps of $32,000 and $3,200, and a request that was 5 seconds late or a tab that was briefly offline, the loader granted $31,800.

**3. Match isn't stopped when the records were taken back and others were loaded.**
- Input: a rider lists the morning, the morning is loaded, and a clerk opens the complaint. A supervisor takes the load back, and 15 seconds later loads the full day. The clerk, whose page has stayed open, presses "Match with the records".
- Right: the first press changes nothing and says why. NOTES.md says so for a complaint whose "records changed since the clerk looked", and that's what happens with no take-back, or with no pause after it.
- Seen: the first press matches the new records with no warning. It adds 17:00 and 17:40 in the clerk's name, and the rider can then see them.

### For the owner to decide
I saw each of these. None breaks a written rule, but each could hurt someone.
- **A file that's cut short loads with no warning.** If the morning's last `3200` is cut to `32`, matching proposes "Nothing owed". If the full day is cut after two lines, $3,000 is granted, and loading the whole file afterward only gives "Already refunded".
- **A file that repeats its lines makes a refund.** A day that was charged rightly ($3,200 and $200), with each line there twice, was matched and refunded $3,000.
- **The second person doesn't cover the fares.** A clerk matched nine rightly charged trunk taps. A supervisor set that day's trunk fare to 0, granted $28,800, and removed those fares again.
- **A supervisor can set the operator's records aside.** One took back a colleague's load that showed $3,200, confirmed a rider's $23,200 by hand, and granted $20,000 alone. On a complaint of their own, loading that day themselves also removes a colleague's records, and the clerk gets no notice. That got $3,000 for a day that was charged rightly.
- **Taps from a wrong load outlast it.** After a match and a take-back, the rider still saw the tap that the load had added, and the clerk granted $8,800 where $3,000 was owed. Only the notice warns of that.
- **A double charge across midnight isn't found.** 23:50 and 00:10, each at $3,200, get "Nothing owed" on both days.
- **A free boarding opens the window.** With a feeder fare of 0, a feeder at 06:40 and a trunk bus at 07:00 charged $3,200 propose a refund of $3,000.
- **A clerk's unsent note to the rider is lost** if a new load changes the proposal to "These findings differ from the records".
- **The Refunds search misses a card** that's typed as 1010000123456789 or with dashes, though the desk's search takes both. Someone could conclude that it wasn't refunded.

NOTES.md records these as decided, and they cost what it says:
- A stranger with one right tap out of two was shown the card's whole day by a match. A wrong guess that a clerk confirmed got "Already refunded", even with records.
- A supervisor granted $28,800 on their own finding from a second account. Another raised a refund from $17,600 to $20,800 by taking off an added tap, and granted it.
- A second tap in the same minute, as for a companion, is refunded. An undercharge in the evening cancels the morning's double charge. A day with 51 recorded taps can't be refunded. A second download of a month repeats its refunds.

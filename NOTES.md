# Notes
There are no open questions about the spec.

## Rules that always hold
Who may do what:
- A **visitor** can read the fares, join as a rider and sign in.
- A **rider** files complaints, and sees only their own. Nobody files, changes or withdraws a complaint in someone else's name.
- A **clerk** sees every complaint and refund. Only clerks and supervisors check taps, match them with the records and decide complaints, and nobody does so for a complaint from their own account.
- A **supervisor** can do a clerk's work too. Only a supervisor changes the fares and the transfer window, loads the operator's records, takes a load back, sees people's email addresses, and gives out roles.
- Disabling or demoting a supervisor withdraws, for good, each waiting invitation that's saved as last sent by them. Its address can be invited afresh.

Complaints:
- A rider can change a complaint until a clerk first checks a tap. After that they can only withdraw it, until it's decided, which keeps its findings and its history.
- A clerk never changes what a rider reported: the card, the day, the story or the taps. A correction is kept beside the rider's tap.
- Every finding, removed tap and decision is recorded with the clerk who did it and the true time. A complaint's history only grows, and its time of filing never changes.
- Until one of the rider's own taps is confirmed or corrected, no tap can be added, and nobody is told that the card's day was already refunded. While none is, the taps that were added earlier are set aside: they aren't listed, sent to the rider or counted. They come back once one is.
- What a rider is told is true. "Nothing owed" means that every tap was checked and the replay owes nothing, "Not in the records" that none of their taps was found, and "Already refunded" that another complaint was refunded for that card's day. A declined complaint has a reason, which the rider reads.
- A closed complaint never changes, and shows the same replay and outcome as when it was closed, even if the fares or the replay's rules change. No complaint is ever deleted.

The replay:
- A complaint's confirmed taps, and no others, are replayed in time order, under the fares in force on the day of the trip.
- A transfer never restarts the window, and nobody owes two full fares within one window on the same day.
- A *transfer from the day before* is due what it was charged, so it's neither refunded nor counted against a refund, and it never starts a window. A tap is one if every earlier tap of the day is one too, it's inside the window of a trip begun at 23:59 by its own day's fares, and it was charged exactly its service's transfer fare, which is less than its full fare. The first other tap begins a trip.

The operator's records:
- A complaint *has records* when its card's day was last loaded by someone other than its rider, and that load hasn't been taken back.
- When a complaint has records, its refund or "Nothing owed" rests on every recorded tap, each once, and on no other. "Not in the records" then needs none of the rider's taps to equal a recorded one. Otherwise staff read "These findings differ from the records" in place of that proposal, and can still decline.
- A rider learns nothing of the records, not even that they're loaded, taken back or at odds with the findings, except from the findings and outcome of their own complaint.
- A file is loaded whole or not at all. Taking back a load removes all the records that came from it, and no others. Neither changes a finding, a closed complaint or a line of the ledger, and a load is never erased from the list.

Refunds:
- A card's day is refunded only once, however many complaints mention it. Only a refund uses it up, so after any other outcome a new complaint about it can still be refunded.
- A refund is exactly what the replay proposes, is granted only when every tap has been checked, and is never more than the card was charged.

**The second person.** Nobody, not even a supervisor, grants a refund of more than $20,000 if any of these is so:
- They made a finding that now stands on one of its taps, whether confirmed, corrected, not found or added. One that was undone or replaced doesn't count.
- They loaded the complaint's records.
- The complaint has no records, and they have ever loaded its card's day, whenever the taps were checked.

They read "A refund over $20,000 needs a second person" in place of the Grant button, and can still decline. The open list marks each such proposal "Needs a second person". The rider sees none of this.

**The stops.** A clerk's first press is stopped by these changes since they looked, whatever else has happened while their page stayed open, such as signing in again or making saves of their own. The stop names everything that changed, and the next press works.

| This press | Is stopped by |
|-|-|
| One tap's buttons | A finding on that tap from another page, even if it has been undone |
| Confirm all, or adding a tap | Any finding from another page, or a change to the fares or by the rider |
| Match | The same as Confirm all, or new records, even with the same taps |
| Grant or Close | The same as Confirm all, or a refund of the day. A proposed refund is also stopped by another open complaint that's new to the card's day or lists different taps |
| Decline | The same as Grant, or new records that change whether the findings differ from them |

- Another complaint lists different taps if a clerk has corrected or added one, or if its rider has changed its card, its day or its taps, even back again. Its story, a confirmed tap or its closing stops nothing.
- A button isn't stopped by the change that first brought it, and opening the complaint afresh counts as looking at everything. A Decline that's stopped for new records counts, for Decline alone, as looking at the other complaints too.
- If the rider changes the card, the day or the taps, even back again, the clerk is warned, and can't mark or match until they choose "Check it as it is now", which counts as looking at the taps. If the rider has changed one of those again before that, the press only says "The rider has changed it again. Look it up once more." Typing the same taps afresh, or in another order, isn't a change.

## Other rules that a user would notice
Fares:
- A boarding in the window's very last minute is still a transfer.
- A transfer never costs more than the same service's full fare.
- Fares are in force from their first day until the next fares begin. A day before the earliest fares can't be refunded until a supervisor enters fares for it.

Complaints:
- A complaint can't list a tap that hasn't happened yet, by Bogotá's clock.
- The services are trunk bus, zonal bus, feeder bus and cable car. A card number has 16 digits, with any spaces or dashes, in a complaint or in the desk's search. An amount is whole pesos up to 100,000, typed as 3200, 3.200 or 3,200. In both, any kind of space counts as a plain one.
- A rider lists up to 30 taps, and a clerk can bring that to 50. A story, a note or a reason has up to 1,000 characters.
- A rider has at most one open complaint about a card's day and 20 in all, and files at most 30 in 24 hours.
- A clerk confirms a tap, corrects it to what the records say, marks it not found or adds one that was left out, and can undo that while the complaint is open.
- Before granting a refund, the clerk is warned if another open complaint is about the same card's day, or if the day isn't over.
- When a complaint is decided, its rider is mailed a link, unless their account is disabled. The mail names no card, trip or amount, and riders aren't shown which clerk handled their complaint.
- The ledger lists a refund under the month in which it was granted. Its totals by service count only overcharges, so they can add up to more than was refunded.

Records:
- On the Records screen, staff download a CSV with the columns Card and Day. It lists, once each, the cards' days that are over in Bogotá and have an open complaint without records. The screen lists each load, newest first: who, when, and how many cards' days and taps.
- The operator's file is a CSV of up to 2 MB (2,000,000 bytes), with exactly the heading in README.md's example, and days and times written as they are there. Cards and amounts are read as typed ones are, and a service is trunk, zonal, feeder or cable. Quotes, blank lines, Windows line ends and a byte order mark are accepted, and so is a heading with no taps.
- A file has every tap of each card's day that it mentions, in any order, and replaces that card's day's earlier records. Two equal lines are two taps.
- A wrong heading, a bad line, or a day that isn't over in Bogotá refuses the file, naming the first such line and why. Blank lines count in the numbering.
- "Take back…" asks first, and works once for each load. Records that the load had replaced don't come back, and a day that a later file replaced keeps the later ones, even if that leaves nothing to remove. The load stays listed as it was, marked "Taken back" with who did that and when, and its file can be loaded afresh.
- Until a day whose records were taken back is loaded again, the desk shows "The records of this day were taken back" above the taps of each open complaint about it, even one that's filed later or is the reader's own. That stops nothing.
- The open list marks each complaint that has records, and staff see them beside the rider's taps. A closed complaint shows no records, since a later file may replace them.
- "Match with the records" is the main button while a tap is unchecked. It replaces every finding, and they all then belong to whoever pressed. Each step takes the rider's remaining taps in replay order, as they were reported, and no recorded tap is used twice:
  1. A tap already corrected to a recorded one keeps that correction.
  2. A tap that equals a recorded one is confirmed.
  3. Any other is corrected to the nearest recorded tap of its service within 10 minutes, or else is not found. A tie goes to the first in replay order.
  4. The recorded taps left over become the only added ones.
- Matching changes nothing, and says why, if steps 1 and 2 find fewer than half of the rider's taps, or if the complaint would exceed 50 taps.

People:
- Someone whose invitation is waiting can't create an account with that address. Withdrawing the invitation ends its link and frees the address.
- Any name that's allowed stays inside its box on every screen, on a phone too. It wraps, except in the top bar, which cuts it short. At no width does the top bar wrap the app's name or clip the role.

The owner has decided these, knowing what each costs:
- **A clerk has "looked" at the other complaints about a card's day when they open the complaint,** and again when a press is stopped for those. So one that comes in while they're still checking taps stops their first Grant too. That may cost a needless press, where a missed stop costs a refund for good.
- **The clerk isn't asked to tick that a list is the whole day,** since that would be ticked from habit. That matters for a complaint without records. If its rider leaves a tap out and the clerk doesn't add it, a day that was charged rightly can be refunded, even after a fuller complaint got "Nothing owed". One real tap that's confirmed or added twice on it is refunded as a double charge.
- **Any rider can name any card,** since the desk has no register of cards. A refund is therefore owed to the card, and not to the person who complained. Once one of their taps is confirmed or corrected, whoever complained sees the taps that a clerk corrects or adds, and is told if the day was already refunded, so a clerk who doubts them should decline. A stranger's near guess is enough if the clerk corrects it.
- **The desk only records a refund.** Staff download each month's refunds for the operator to credit. Nothing is marked as paid, so a second download of a month repeats the first one's lines.
- **A charge that was too low counts against one that was too high,** within the day. A rider who paid too little is never billed.
- **There's no limit on transfers.** Every boarding in the window is a transfer, even a second tap on the same bus. A clerk who finds that it paid for a companion can decline the complaint.
- **Taps have no seconds.** Of two in one minute, the one that was charged more is replayed first. If they were on different services and it really came second, the refund can be a little off.
- **Past fares may be corrected,** since a new desk has to enter them and a typing slip has to be mended. A day that was refunded under the wrong fares isn't refunded again.
- **Taking off an added tap is an undo, and not a finding.** So a clerk who takes off a tap that a colleague added, and made no other finding, can grant the refund, even if that made it larger. The history shows it.
- **Two staff accounts are taken for two people.** A supervisor can invite a second address of their own as a clerk, and so grant a large refund on their own findings. The history and the ledger name both accounts.
- **Small refunds aren't added up.** One clerk can grant any number of refunds of up to $20,000 alone, each for a different card or day.
- **A supervisor may take back the records of their own complaint,** since any supervisor may take back any load. A colleague then checks it by hand, and the list of loads names who took it back.
- **Staff aren't shown the recorded taps of a complaint of their own,** since they're its rider, and could otherwise read any card's day by complaining about it. They can still tell that it has records, from the open list, the download and the proposal.
- **A file can't say that a card's day had no taps,** since each line is a tap. That day stays in the download, and its complaint is checked by hand.
- **A card's day with more taps than a complaint can hold still loads,** but no complaint with those records can be refunded or get "Nothing owed". It can be declined.
- **The desk is in English.**

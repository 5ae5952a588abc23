# Notes

## Open questions
Each has the answer that the desk uses today.
- **Is taking off an added tap a finding?** No, it's an undo, and the tap is gone. So a clerk who takes off a tap that a colleague added, and made no other finding, can grant the refund, even if that made it larger. The history shows it.
- **What if one person has two staff accounts?** The desk takes them for two people. A supervisor can invite a second address of their own as a clerk, and so grant a large refund on their own findings. The history and the ledger name both accounts.
- **Should small refunds be added up?** They aren't. One clerk can grant any number of refunds of up to $20,000 alone, each for a different card or day.

## Rules that always hold
Who may do what:
- A **visitor** can read the fares, join as a rider and sign in.
- A **rider** files complaints, and sees only their own. Nobody files, changes or withdraws a complaint in someone else's name.
- A **clerk** sees every complaint and refund. Only clerks and supervisors check taps and decide complaints.
- A **supervisor** can do a clerk's work too. Only a supervisor changes the fares and the transfer window, sees people's email addresses, and gives out roles.
- Staff ride the buses too, but nobody checks or decides a complaint from their own account.
- A clerk never changes what a rider reported: the card, the day, the story or the taps. A correction is kept beside the rider's tap.
- Once checking has begun, a rider can only withdraw a complaint, which keeps its findings and its history.
- Every finding, removed tap and decision is recorded with the clerk who did it and the true time. A complaint's history only grows, and its time of filing never changes.

The replay:
- Taps are replayed in time order, under the fares in force on the day of the trip.
- A transfer never restarts the window.
- A transfer from the day before is neither refunded nor counted against a refund, and never starts a window.
- Nobody owes two full fares within one window on the same day.
- Only confirmed taps count toward a refund.

Refunds:
- A card's day is refunded only once, however many complaints mention it.
- A refund is exactly what the replay proposes, and is granted only when every tap has been checked.
- A refund is never more than the card was charged.
- Nobody grants a refund of more than $20,000 that rests on a finding of their own, not even a supervisor.
- Only a refund uses up a card's day. After any other outcome, a new complaint about it can still be refunded.
- What a rider is told is true. "Nothing owed" means that every tap was checked and the replay owes nothing, "Not in the records" that none of their taps was found, and "Already refunded" that another complaint was refunded for that card's day. A declined complaint has a reason.
- A tap that a clerk added is only sent to the rider, or counted, while one of the rider's own is confirmed or corrected.
- Nobody is told that a card's day was already refunded unless one of their own taps is confirmed or corrected.
- A closed complaint never changes, and shows the same replay and outcome as when it was closed, even if the fares or the replay's rules change. No complaint is ever deleted.

## Other rules that a user would notice
- A boarding in the window's very last minute is still a transfer.
- In replay order, a tap is a "Transfer from the day before" if every earlier tap of the day is one too, it's inside the window of a trip begun at 23:59 by its own day's fares, and it was charged exactly its service's transfer fare, which is less than its full fare. It's due what it was charged. The first other tap begins a trip.
- A transfer never costs more than the same service's full fare.
- Fares are in force from their first day until the next fares begin. A day before the earliest fares can't be refunded until a supervisor enters fares for it.
- A complaint can't list a tap that hasn't happened yet, by Bogotá's clock.
- The services are trunk bus, zonal bus, feeder bus and cable car. A card number has 16 digits, with any spaces or dashes, in a complaint or in the desk's search. An amount is whole pesos up to 100,000, typed as 3200, 3.200 or 3,200. In both, any kind of space counts as a plain one.
- A rider lists up to 30 taps, and a clerk can bring that to 50.
- A rider has at most one open complaint about a card's day and 20 in all, and files at most 30 in 24 hours.
- A rider can change a complaint until a clerk first checks a tap, and withdraw it until it's decided.
- If a rider changes the card, the day or the taps while a clerk has the complaint open, the clerk is told, and can mark nothing until they choose to check it as it is now.
- A clerk confirms a tap, corrects it to what the records say, or marks it not found, and can undo that while the complaint is open. They can add a tap that was left out only once one of the rider's own is confirmed or corrected.
- While none of the rider's own taps is confirmed or corrected, the added ones are set aside: they aren't listed or sent to the rider, and nothing is proposed from them. They come back once one is.
- Each complaint is replayed from its own taps. Before granting a refund, the clerk is warned if another open complaint is about the same card's day, or if the day isn't over. If such a complaint has come in since they looked, the grant is stopped, and they can press again.
- A refund of more than $20,000 is granted only by someone who made none of the findings that now stand on its taps, whether confirmed, corrected, not found or added. One that was undone or replaced doesn't count. Anyone who made one reads "A refund over $20,000 needs a second person" in place of the Grant button, and can still decline. The desk's open list marks each such proposal "Needs a second person". The rider sees none of this.
- Declining a complaint takes a reason, which the rider reads. Riders aren't shown which clerk handled their complaint.
- A rider is mailed a link when their complaint is decided. The mail names no card, trip or amount.
- The ledger lists a refund under the month in which it was granted. Its totals by service count only overcharges, so they can add up to more than was refunded.
- Any name that's allowed stays inside its box on every screen, on a phone too. It wraps, except in the top bar, which cuts it short.

The owner has decided these, knowing what each costs:
- **The clerk isn't asked to tick that a list is the whole day,** since that would be ticked from habit. The app never sees the operator's records. If a rider leaves a tap out and the clerk doesn't add it, a day that was charged rightly can be refunded, even after a fuller complaint got "Nothing owed". One real tap that's confirmed or added twice is refunded as a double charge.
- **Any rider can name any card,** since the desk has no register of cards. A refund is therefore owed to the card, and not to the person who complained. Once one of their taps is confirmed or corrected, whoever complained sees the taps that a clerk corrects or adds, and is told if the day was already refunded, so a clerk who doubts them should decline. A stranger's near guess is enough if the clerk corrects it.
- **The desk only records a refund.** Staff download each month's refunds for the operator to credit. Nothing is marked as paid, so a second download of a month repeats the first one's lines.
- **A charge that was too low counts against one that was too high,** within the day. A rider who paid too little is never billed.
- **There's no limit on transfers.** Every boarding in the window is a transfer, even a second tap on the same bus. A clerk who finds that it paid for a companion can decline the complaint.
- **Taps have no seconds.** Of two in one minute, the one that was charged more is replayed first. If they were on different services and it really came second, the refund can be a little off.
- **Past fares may be corrected,** since a new desk has to enter them and a typing slip has to be mended. A day that was refunded under the wrong fares isn't refunded again.
- **The desk is in English.**

# Notes

## Open questions
The brief leaves these open. Each has the answer that the desk uses today.
- **Should a large refund need a second person?** It doesn't. The desk knows accounts and not people, so a clerk who joins again under another address can confirm and grant their own made-up complaint, for nearly $3,000,000 a time. The ledger names who granted each refund.
- **Should the clerk have to say that the list is the whole day?** They don't, and the app never sees the operator's records. If a rider leaves a tap out and the clerk doesn't add it, a day that was charged rightly can be refunded, even after a fuller complaint got "Nothing owed". One real tap that's confirmed or added twice is refunded as a double charge.
- **Whose card is it?** The desk has no register of cards, so any rider can name any card. A refund is therefore owed to the card, and not to the person who complained. Once one of their taps is confirmed or corrected, whoever complained sees the taps that a clerk corrects or adds, and is told if the day was already refunded, so a clerk who doubts them should decline. A stranger's near guess is enough if the clerk corrects it. The alternative is to have riders prove that they hold the card.
- **How is a refund paid?** The desk only records it. Staff download each month's refunds for the operator to credit. Nothing is marked as paid, so a second download of a month repeats the first one's lines.
- **Does a charge that was too low count against one that was too high?** Yes, within the day. A rider who paid too little is never billed.
- **Is there a limit on transfers?** No. Every boarding in the window is a transfer, even a second tap on the same bus. A clerk who finds that it paid for a companion can decline the complaint.
- **Does a window run past midnight?** No. Each calendar day in Bogotá is replayed by itself. So a transfer just after midnight counts as a full fare that was charged too little, which can cancel the refund for a real overcharge later that day.
- **Should taps have seconds?** They don't. Of two in one minute, the one that was charged more is replayed first. If they were on different services and it really came second, the refund can be a little off.
- **May past fares be corrected?** Yes, since a new desk has to enter them and a typing slip has to be mended. A day that was refunded under the wrong fares isn't refunded again.
- **Should a pasted number with a no-break space or a tab be accepted?** It's refused, and the rider has to type it. Card numbers and amounts are saved through the same code that reads them, so a release that changes it can't be rolled back without a backup.
- **Should it be in Spanish?** It's in English, as the brief is.

## Rules that always hold
Who may do what:
- A **visitor** can read the fares, join as a rider and sign in.
- A **rider** files complaints, and sees only their own. Nobody files, changes or withdraws a complaint in someone else's name.
- A **clerk** sees every complaint and refund. Only clerks and supervisors check taps and decide complaints.
- A **supervisor** can do a clerk's work too. Only a supervisor changes the fares and the transfer window, sees people's email addresses, and gives out roles.
- Staff ride the buses too, but nobody checks or decides a complaint from their own account.
- A clerk never changes what a rider reported: the card, the day, the story or the taps. A correction is kept beside the rider's tap.
- Once checking has begun, a rider can only withdraw a complaint, which keeps its findings and its history.
- Every finding, removed tap and decision is recorded with the clerk who did it and the true time. A complaint's history only grows, and its time of filing never changes.

The replay:
- Taps are replayed in time order, under the fares in force on the day of the trip.
- A transfer never restarts the window.
- Nobody owes two full fares within one window.
- Only confirmed taps count toward a refund.

Refunds:
- A card's day is refunded only once, however many complaints mention it.
- A refund is exactly what the replay proposes, and is granted only when every tap has been checked.
- A refund is never more than the card was charged.
- Only a refund uses up a card's day. After any other outcome, a new complaint about it can still be refunded.
- What a rider is told is true. "Nothing owed" means that every tap was checked and the replay owes nothing, "Not in the records" that none of their taps was found, and "Already refunded" that another complaint was refunded for that card's day. A declined complaint has a reason.
- A tap that a clerk added is only sent to the rider, or counted, while one of the rider's own is confirmed or corrected.
- Nobody is told that a card's day was already refunded unless one of their own taps is confirmed or corrected.
- A closed complaint never changes, even if the fares do, and no complaint is ever deleted.

## Other rules that a user would notice
- A boarding in the window's very last minute is still a transfer.
- A transfer never costs more than the same service's full fare.
- Fares are in force from their first day until the next fares begin. A day before the earliest fares can't be refunded until a supervisor enters fares for it.
- A complaint can't list a tap that hasn't happened yet, by Bogotá's clock.
- The services are trunk bus, zonal bus, feeder bus and cable car. A card number has 16 digits, with any plain spaces or dashes, in a complaint or in the desk's search. An amount is whole pesos up to 100,000, typed as 3200, 3.200 or 3,200.
- A rider lists up to 30 taps, and a clerk can bring that to 50.
- A rider has at most one open complaint about a card's day and 20 in all, and files at most 30 in 24 hours.
- A rider can change a complaint until a clerk first checks a tap, and withdraw it until it's decided.
- If a rider changes the card, the day or the taps while a clerk has the complaint open, the clerk is told, and can mark nothing until they choose to check it as it is now.
- A clerk confirms a tap, corrects it to what the records say, or marks it not found, and can undo that while the complaint is open. They can add a tap that was left out only once one of the rider's own is confirmed or corrected.
- While none of the rider's own taps is confirmed or corrected, the added ones are set aside: they aren't listed or sent to the rider, and nothing is proposed from them. They come back once one is.
- Each complaint is replayed from its own taps. Before granting a refund, the clerk is warned if another open complaint is about the same card's day, or if the day isn't over. If such a complaint has come in since they looked, the grant is stopped, and they can press again.
- Declining a complaint takes a reason, which the rider reads. Riders aren't shown which clerk handled their complaint.
- A rider is mailed a link when their complaint is decided. The mail names no card, trip or amount.
- The ledger lists a refund under the month in which it was granted. Its totals by service count only overcharges, so they can add up to more than was refunded.

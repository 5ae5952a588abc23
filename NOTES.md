# Notes

## Open questions
The brief leaves these open. Each has the answer that the desk uses today.
- **Whose card is it?** The desk has no register of cards, so any rider can name any card. A refund is therefore owed to the card, and not to the person who complained.
- **How is a refund paid?** The desk only records it. Staff download each month's refunds for the operator to credit.
- **Does a charge that was too low count against one that was too high?** Yes, within the day. A rider who paid too little is never billed.
- **Is there a limit on transfers?** No. Every boarding in the window is a transfer, even a second tap on the same bus. A clerk who finds that it paid for a companion can decline the complaint.
- **Does a window run past midnight?** No. Each calendar day in Bogotá is replayed by itself.
- **May past fares be corrected?** Yes, since a new desk has to enter them and a typing slip has to be mended. A day that was refunded under the wrong fares isn't refunded again.

## Rules that always hold
Who may do what:
- A **visitor** can read the fares, join as a rider and sign in.
- A **rider** files complaints, and sees only their own. Nobody files, changes or withdraws a complaint in someone else's name.
- A **clerk** sees every complaint and refund. Only clerks and supervisors check taps and decide complaints.
- A **supervisor** can do a clerk's work too. Only a supervisor changes the fares and the transfer window, sees people's email addresses, and gives out roles.
- Staff ride the buses too, but nobody checks or decides their own complaint.

The replay:
- Taps are replayed in time order, under the fares in force on the day of the trip.
- A transfer never restarts the window.
- Nobody owes two full fares within one window.
- Only confirmed taps count toward a refund.

Refunds:
- A card's day is refunded only once, however many complaints mention it.
- A refund is exactly what the replay proposes, and is granted only when every tap has been checked.
- A refund is never more than the card was charged.
- A closed complaint never changes, even if the fares do, and no complaint is ever deleted.

## Other rules that a user would notice
- A boarding in the window's very last minute is still a transfer.
- Of two taps in the same minute, the one that was charged more is replayed first.
- A transfer never costs more than the same service's full fare.
- Fares are in force from their first day until the next fares begin. A day before the earliest fares can't be refunded until a supervisor enters fares for it.
- A complaint can't list a tap that hasn't happened yet, by Bogotá's clock.

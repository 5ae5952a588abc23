# Charged Twice for One Trip

This is a complaints desk for Bogotá's bus fares. A rider who was overcharged lists a day's card taps, and a clerk checks them against the operator's records. The desk replays the confirmed taps under that day's fares, points to the charge that was wrong, and proposes a refund for the clerk to grant. Staff then download each month's refunds for the operator to pay.

Riders join by themselves. A supervisor invites the clerks, keeps the fares and loads the operator's records. [NOTES.md](NOTES.md) has the full rules.

## From an empty desk to a refund
Start the desk with this command, which needs Node 22.15 or later. It saves its data in data/, and prints each mail in place of sending it.

    ADMIN_EMAIL=you@example.com ADMIN_PASSWORD=a-long-password stet run --watch

1. Open http://127.0.0.1:8081, and sign in with that address and password. You're the supervisor.
2. Under **Fares**, choose **New fares**. Make the first day 2026-01-01 and the transfer window 110 minutes. Give every service a full fare of 3200 and a transfer of 200, and choose **Save fares**.
3. Nobody can handle their own complaint, so open the same address in a private window and choose **Create an account**. Join as ana@example.com, with the code that the desk prints.
4. As Ana, choose **New complaint**. Enter the card 1010 0001 2345 6789, the day 2026-03-04, a trunk bus at 07:00 for 3200 and a zonal bus at 07:30 for 3200. Choose **Send complaint**.
5. As the supervisor, go to **Records**, where **Download** lists the cards' days to ask the operator about. Save the operator's answer below as taps.csv, and load it with **Load a file…**.

   ```csv
   Card,Day,Time,Service,Charged
   1010000123456789,2026-03-04,07:00,trunk,3200
   1010000123456789,2026-03-04,07:30,zonal,3200
   1010000123456789,2026-03-04,17:00,trunk,3200
   1010000123456789,2026-03-04,17:40,zonal,3200
   ```

6. Open Ana's complaint under **Desk**, and choose **Match with the records**. That confirms her two taps and adds the evening's two. Both zonal buses were transfers, so she was charged $12,800 where $6,800 was due.
7. Choose **Grant $6,000**. Ana now reads "Refunded", and the $6,000 is listed under **Refunds**.

Without a file, a clerk checks each tap by hand. A supervisor can take a wrong file back, and a refund of over $20,000 takes a second person.

## What's proved
These proofs trust Stet's store and its sign-in, and don't rule out a panic. They also take the staff's word that a file, the fares and a finding made by hand are true.

**The replay** is proved for any taps and any fares (share/replay.stet, share/entries.stet).
- The taps that count are those that a clerk confirmed, corrected or added. Each is replayed once, in time order, and within a minute the higher charge comes first.
- A tap is a transfer from the day before just when NOTES.md says so. It's then due what it was charged, and opens no window.
- Any other tap gets its transfer fare just when it's inside the open window, which a transfer never restarts. Nobody owes two full fares within one window on the same day.
- The refund leaves the rider having paid just what was due, or is zero if they paid less.

**Matching** is proved for any complaint and any records (src/matching.stet).
- Afterward, just the recorded taps count, each once. The rider's taps are as they reported them, none is left to check, and there are at most 50 in all.
- It's refused unless the records have at least half of the rider's taps, as reported or as already corrected.

**What's saved** is proved for every change that the server can make (src/state.stet, src/complaint.stet, src/records.stet).
- No two complaints are refunded for the same card's day, and only a refund uses up that day.
- A refund, or "Nothing owed", is what the replay gives under the fares that the desk then has for that day, with no tap unchecked. "Not in the records" and "Already refunded" mean what NOTES.md says, and a declined complaint has a reason.
- Until a clerk confirms or corrects one of the rider's own taps, a complaint can only end as not in the records, declined or withdrawn.
- If a complaint has records, a refund or "Nothing owed" rests on every recorded tap, each once, and on no other. "Not in the records" then needs none of the rider's taps to equal one. "Already refunded" isn't held to the records.
- Nobody grants over $20,000 if one of the findings is theirs, or if they loaded the complaint's records. While it has none, the same goes for everyone who has ever loaded its card's day.
- Only staff check and decide complaints, and never their own. They never change what a rider reported, and each finding, removed tap and decision is recorded with who did it and when.
- Once checking has begun, a rider can only withdraw a complaint. It keeps its rider, its time of filing and its history, is never deleted, and never changes once it's closed.
- Only a supervisor changes the fares, loads records or takes a load back. A load keeps its counts and who made it and when, and is taken back at most once, with who did that and when.
- Taking back a load removes just the records that are marked as its own. Loading or taking back changes no complaint and no refund, and changes nothing if it's refused.

**Replies** are proved in src/privacy.stet, and by claims beside the code.
- Other people's complaints and refunds, and the records, make no difference to the reply when a rider lists, opens, files, changes or withdraws a complaint, or reads their profile or the fares. That leaves out how long a reply takes, a clash between two random ids, and what a clerk's findings, outcome or note tell them.
- A complaint's details don't name its clerks, unless a note does, and have no added tap unless one of the rider's own is confirmed or corrected. Once it's closed, they have the outcome, the fares and the midnight rule that it was closed with.
- Each line of the ledger is a refund that was granted, with its card, day and amount.
- A refund is refused unless the request lists every other open complaint about that card's day, with the number of times that its rider has changed it.
- Only a supervisor can list, invite or disable people, change their roles, or withdraw an invitation.

## What's checked at run time
Every change is checked to see that only a supervisor names someone else. Each change by a supervisor is checked to see that no invitation waits whose saved sender is disabled or demoted. Card numbers, amounts, fares and notes are checked as a request is read, and Stet refuses a rider at each export that takes `Staff`.

## What's only tested
- The proofs say what never happens, so it's only tested that valid requests are accepted and do what was asked. src/workday.tests has riders and staff work at random, and compares the server with a plain model.
- It's tested that no request gets a 500. Stet's request search lists most writes about a complaint as "Not tested", so the random workdays make those.
- It's tested that the desk's exports all take `Staff`, that no other route gives away a rider's complaint or email address, and that staff aren't sent the recorded taps of their own complaint. Staff can still tell that it has records, or that those were taken back.
- Reading the operator's file is tested, and so is marking its records as that load's own, which the proofs about taking back and the second person rest on.
- It's tested which taps a match pairs, that it uses the complaint's own records, and that its findings all become the presser's.
- The clerk's stops and the warning of a rider's change are tested. That includes counting a rider's changes, and that the page sends what the clerk saw.
- It's tested that the ledger and its download list every refund once, in the right month, and that the page and the ledger replay a closed complaint as it was closed.
- Everything that the page shows is only tested, as are mail, accounts, invitations, typed numbers, Bogotá's dates, ties between equal charges, the limits in NOTES.md, races, lost replies, crashes and restarts.

## Known limits
NOTES.md lists the costs that the owner has accepted. These are the others.

The replay can be wrong in these ways:
- Each day is replayed by itself, so a double charge across midnight isn't found.
- A free boarding opens the window, so a full fare that follows a free feeder bus is refunded down to a transfer.
- On the first day of new fares, a transfer from the night before at the old price counts as an underpaid full fare, and can cancel a refund.

A wrong file can do harm in these ways:
- A file that's cut short loads with no warning, and can lead to too small a refund, or none.
- A file that repeats its lines turns rightly charged taps into double charges, which are refunded.
- Taps that were matched from a wrong load stay after it's taken back, and only the notice warns of that.
- Records that contradict a refund that was already granted raise no flag, and it stays in the month's download.

A supervisor can get around the safeguards in these ways:
- The second person doesn't cover the fares, so a supervisor can lower a day's fares and grant the large refund that follows.
- A supervisor can set a colleague's records aside by taking them back, or with no notice by loading the day of their own complaint.
- Two accounts can have the same name, and the history and the ledger show nothing else. Each ADMIN_EMAIL is named "Admin".
- Disabling a supervisor doesn't undo a promotion that they made, or an invitation of theirs that was accepted, so look through People when you remove one.

The page has these faults:
- If a clerk has set the records to 10 rows a page, and a file then brings them to 50 taps or fewer, only the first 10 show until a reload. Match still uses them all.
- A clerk's unsent note to the rider is lost if a new load makes the findings differ from the records.
- A change to the fares or the story stops no press if it's undone before the page has had it.
- The Refunds search misses a card that's typed with dashes or without spaces.
- "You typed this earlier" can list a tap twice after the rider removed another, though "Continue here" brings back the right ones.

## Changing it
Start reading at share/replay.stet, then src/state.stet for the saved data and its rules, and src/access.stet for who sees what. The screens are in site/src/, and [AGENTS.md](AGENTS.md) says where the tests are. To check a change, run `stet prove --thorough` and `stet test --thorough --scripts`. Run `stet accept` if a saved type has changed.

The page uses Stet's data_table, uploads, dialogs, menus, tabs and toasts. The clerk's checklist is a plain list, since its rows are controls that wrap on a phone, and the four services are a plain select. The stops are written by hand, since `calls.deciding_on` misses a change that comes with a sign-in or a save. So is the trip drawing, since Stet has no part for charts.

## Putting it online
Stet's pages and its `deploy` command are experimental. For a hosting service, run `stet release --verify --target x86_64-linux-gnu` and then `stet deploy docker`, which adds a Dockerfile and out/backup. Ship everything in out/, and give it these settings.
- HOST=0.0.0.0 serves other machines, and PORT is 8080 by default. HOSTS lists the names that people call it by, such as desk.example.com, separated by commas. The server refuses any other, apart from an address or a local name such as localhost.
- STET_BEHIND_PROXY=https says that a proxy in front of it handles TLS. With no proxy, set it to `none`. Passwords and cookies then travel unencrypted.
- DATA is the folder that it saves in, which has to be on a disk that lasts. After the first start, set DATA_THERE=1, so that it won't start empty if that disk is missing. Back it up with `out/backup --from FOLDER --to NEW_FOLDER`, and never with cp.
- ADMIN_EMAIL and ADMIN_PASSWORD add a supervisor. Use an address that's yours, since its mail can reset the password. Supervisors can demote or disable each other, and if none can sign in, a new address adds another.
- SMTP is the mail relay's HOST:PORT, and SMTP_LOGIN is user:password@HOST if it needs a login. MAIL_FROM is the sender's address, and SITE_URL is where a mail's links lead. Without mail the server starts, but nobody can join.

## Earlier releases
Back up before you upgrade. This release opens everything that earlier ones saved, as src/earlier_releases.tests tries on two of their stores. They may not open what it saves, so going back can mean restoring the backup.
- Of the proved rules, only the first under "What's saved" is checked on their data, when the server starts.
- Complaints that the first release closed keep their replay, which has no transfers from the day before.
- Releases from before "Take back…" kept no trace of a load's day once another file had replaced it, so those loads don't count toward the second person.
- An invitation from a release that didn't save its sender isn't withdrawn when that sender is disabled or demoted.

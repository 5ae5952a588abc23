# Charged Twice for One Trip

A complaints desk for Bogotá's bus fares. A rider lists a day's card taps, and a clerk checks each against the operator's records. The app replays the confirmed taps under that day's fares, draws each trip's transfer window, points to the charge that was wrong, and proposes a refund for the clerk to grant. Staff download each month's refunds for the operator to pay.

On the Records screen, staff download the cards' days to ask the operator about, and a supervisor loads the CSV that comes back. One button then matches a complaint with its records, and its refund has to rest on just those taps. A complaint without records is checked by hand. A supervisor can take a wrong load back, which leaves its days without records.

Each day is replayed by itself. Its first taps count as transfers from the day before if they were charged as such, soon enough after midnight. So a double charge that straddles midnight isn't found.

A refund of over $20,000 takes a second person, who made none of the findings on its taps and didn't load its records. While a complaint has no records, nobody who has ever loaded its card's day can be that person. Releases from before "Take back…" kept no trace of a load's day once another file had replaced it, so those loads can't count. The desk knows accounts and not people, so that doesn't stop someone who has two staff accounts.

Disabling or demoting a supervisor withdraws the invitations that they were the last to send. There are two limits: an invitation that has been accepted stays, and so does one that an earlier release sent, since those didn't save its sender. So look through People when you remove someone.

## Starting it

    ADMIN_EMAIL=you@example.com ADMIN_PASSWORD=a-long-password stet run --watch

That needs Node 22.15 or later. Open http://127.0.0.1:8081, sign in as that supervisor, and enter the fares. Then join as a rider in another browser, with the code that's printed in place of mail. Nobody can handle their own complaint, so trying it takes both accounts, and a refund of over $20,000 takes a clerk as well.

To check a change, run `stet prove --thorough` and `stet test --thorough --scripts`. Run `stet accept` if a saved type has changed.

[NOTES.md](NOTES.md) has the rules and the open questions. Start reading the code at share/replay.stet, which both the server and the page use, then src/state.stet for the saved data and its rules, and src/access.stet for who sees what. The screens are in site/src/.

## What's proved
These proofs trust Stet's store and its sign-in, and don't rule out a panic. They also take the staff's word: nothing proves that a loaded file, the fares or a finding made by hand is true. [REVIEWS.md](REVIEWS.md) has the known bugs and gaps.

**For any taps and any fares** (share/replay.stet, share/entries.stet):
- Each tap is replayed once, in time order, and within a minute the higher charge comes first.
- A tap is a transfer from the day before just when the rule in NOTES.md says so. It's then due just what it was charged, so it's neither refunded nor counted against a refund, and it opens no window. Complaints that the first release closed have no such taps.
- Any other tap gets its service's transfer fare just when it's inside the open window, and a transfer never restarts that window.
- Nobody owes two full fares within one window on the same day.
- The refund leaves the rider having paid just what was due, or is zero if they paid less. It's never more than they were charged.
- The taps that count are those that a clerk confirmed, corrected or added, each just once. Without records, only the clerk can tell that they're the whole day.

**For any complaint and any records** (src/matching.stet):
- After matching, the taps that count are just the recorded ones, each once. The rider's taps are as they reported them, none is left to check, and there are at most 50 in all.
- Matching is refused unless the records have at least half of the rider's taps, as reported or as already corrected.

It's only tested which tap is paired with which, that the Match button uses that complaint's records, and that matching isn't refused when it should work.

**For every change that the server can make** (src/state.stet, src/complaint.stet, src/records.stet). These rules say what's never saved, so it's only tested that a valid request is accepted. In data that an earlier release saved, only the first rule is checked, when the server starts.

Outcomes:
- No two complaints are refunded for the same card's day, and only a refund uses up that day.
- A refund, or "Nothing owed", is what the replay of the confirmed taps gives, under the fares that the desk has for that day when it decides. No tap is left unchecked.
- "Not in the records" means that each of the rider's taps was marked not found, and "Already refunded" that another complaint was refunded for that card's day. A declined complaint has a reason.
- Until a clerk confirms or corrects one of the rider's own taps, a complaint can only end as not in the records, declined or withdrawn. "Already refunded" needs no more than that, even if the records don't have that tap.
- If a complaint has records when it's decided, a refund or "Nothing owed" rests on every recorded tap, each once, and on no other. "Not in the records" then needs none of the rider's taps to equal one. It has no records if their load was taken back, or if its own rider was the last to load that day, so a supervisor can set this rule aside.

Who does what:
- Only staff confirm taps and decide complaints, and never those filed from their own account. They never change the card, day, story or taps that a rider reported.
- Nobody grants a refund of over $20,000 if one of its findings is theirs, or if they loaded its records. That doesn't cover whoever set the fares.
- While a complaint has no records, the same goes for everyone who has ever loaded its card's day, since a day never forgets a load. That leaves out the loads of which earlier releases kept no trace, and rests on each load marking its records as its own, which is only tested.
- Each new finding, each tap that's taken off and each decision is recorded with the clerk who did it and the true time. A complaint's history only grows.
- Once checking has begun, a rider can only withdraw a complaint, which keeps its findings and its history.
- A complaint keeps its rider and its time of filing, is never deleted, and never changes once it's closed.
- Only a supervisor changes the fares, loads records or takes a load back.

Loads:
- Records are saved in the name of whoever loaded them. A load is never erased, and keeps who made it, when, and its counts.
- A load is taken back at most once, in the name of whoever did that and with the true time.
- Taking back a load removes all the records that are marked as coming from it, and no others. That loading marks them rightly is only tested.
- Loading or taking back changes no complaint, open or closed, and no refund. If either is refused, nothing changes.

**For replies** (src/privacy.stet, and claims beside the code):
- Riders see only their own complaints. Other people's complaints and refunds, and the records, make no difference to the reply when a rider lists, opens, files, changes or withdraws one, or reads their profile or the fares. That leaves out other requests, how long a reply takes, and a clash between two random ids.
- What a clerk puts on a rider's complaint can still tell them more. "Already refunded" says that another complaint exists, a finding or an outcome can come from the records, and a note can say anything.
- A complaint's details don't say which clerks handled it, unless a note does. They have no added tap unless one of the rider's own is confirmed or corrected. That no other reply to a rider gives away either is only tested.
- A closed complaint's details have the outcome, the fares and the midnight rule that it was closed with. That the page and the ledger's totals replay it under those is only tested.
- Each line of the ledger is a refund that was granted, with its card, day and amount. That every refund is listed, once and in the right month, is only tested, as is the download.
- A refund is refused unless the request lists every other open complaint about that card's day, with the number of times that its rider has changed it. That those changes are counted rightly, that the page sends what the clerk saw, that a tap which a colleague added or corrected counts too, and that nothing else about those complaints stops a grant, is only tested.
- Only a supervisor can list, invite or disable people, change their roles, or withdraw an invitation.

Staff see every complaint at the desk, so they can tell that one of their own has records, or that those were taken back. That they aren't sent its recorded taps is only tested.

## What's checked at run time
- Only a supervisor names someone else. That's checked at every change.
- No invitation is left waiting whose saved sender is disabled or no longer a supervisor. That's checked at every change that a supervisor makes, and only they can disable or demote anyone.
- Card numbers, amounts, fares and notes are checked against their types as a request is read.
- Stet refuses a rider at each export that takes `Staff`. That the desk's exports all do is tested.

## What's only tested
- Valid requests are accepted, and do what was asked. src/workday.tests has riders and staff work at random, from fresh and stale screens, and compares each complaint, its records, its notice, each match, each proposal and both lists for the operator with a plain model.
- No request gets a 500. Stet's request search tries every route, but can't get most writes about a complaint saved, since each has to repeat what its sender saw. It lists those as "Not tested", and the random workdays make them instead.
- No other route gives away a rider's complaint or email address. That's tested by comparing replies with and without it.
- Who is shown the Grant button, which complaints are marked "Needs a second person" or "Has records", which have the notice that their records were taken back, and that a match's findings all become the presser's.
- Reading the operator's file, naming its first bad line, and that a load saves all that was read, under its own id. The step that saves it is proved to replace just the cards' days that it's given, with just their taps. test/largest_file.sh loads 2 MB through the built server, takes it back, and restarts it.
- A store that the first release wrote still opens, and its closed complaints show what they did. src/first_release.tests starts on one, and src/before_take_back.tests takes back a load that an earlier release saved.
- Reading a typed card number or amount with any kind of space, Bogotá's dates, ties between equal charges in one minute, and the limits in NOTES.md.
- A clerk is warned of each change by the rider, and their press is stopped by what has changed since they looked. src/stops.tests tries every button with each kind of change, while the clerk watches, is signed out, has the tab hidden or makes saves of their own. A change to the fares or the story stops nothing if it's undone before the page has had it.
- Each invitation is saved with its last sender, and its link works just while they've been a supervisor ever since. src/invitations.tests tries that with random steps.
- People acting at once, lost replies, crashes and restarts.
- Everything that the page shows, mail, and accounts. src/long_names.tests and src/top_bar.tests measure the screens in Chromium, with the longest names.

## Parts
The tables are extra/data_table, the file button and its progress are uploads, and the dialogs, menus, tabs and toasts are Stet's widgets. The clerk's checklist is a plain list, since its rows are controls that wrap on a phone. The services are a plain select, as there are only four. A clerk's presses are stopped by site/src/stops.stet, since `calls.deciding_on` misses a change that comes with a sign-in or a save. The trip drawing is written by hand, because Stet has no part for charts.

## Putting it online
Stet's pages are experimental, and `stet doc KNOWN.pages` lists their known bugs.

**Back up before you upgrade from an earlier release,** with `out/backup` as below. This release opens everything that they saved, but they can't open what this one saves, so going back means restoring the backup.

For a hosting service, run `stet release --verify --target x86_64-linux-gnu` and then `stet deploy docker`, which adds a Dockerfile and out/backup. Ship everything in out/, and give it these settings. `stet doc DEPLOY BACKUPS` has the rest.
- HOST=0.0.0.0 serves other machines, and PORT is 8080 by default. HOSTS lists the names that people call it by, separated by commas, such as notes.example.com or a router's nas.lan or nas.fritz.box. The server refuses any other, apart from an address or a local name such as localhost.
- STET_BEHIND_PROXY=https says that a proxy in front of it handles TLS. With no proxy, as on a local network, set it to `none`. Passwords and cookies then travel unencrypted.
- DATA is the folder that it saves in, which has to be on a disk that lasts. After the first start, set DATA_THERE=1, so that it won't start empty if that disk is missing. Back it up with `out/backup --from FOLDER --to NEW_FOLDER`, and never with cp.
- ADMIN_EMAIL and ADMIN_PASSWORD add a supervisor. Use an address that's yours, since its mail can reset the password. Supervisors can demote or disable each other, and if none can sign in, a new address adds another.
- SMTP is the mail relay's HOST:PORT, and SMTP_LOGIN is user:password@HOST if it needs a login. MAIL_FROM is the sender's address, and SITE_URL is where a mail's links lead. Without mail the server starts, but nobody can join.

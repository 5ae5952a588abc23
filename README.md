# Charged Twice for One Trip

A complaints desk for Bogotá's bus fares. A rider lists a day's card taps, and a clerk checks each against the operator's records. The app replays the confirmed taps under that day's fares, draws each trip's transfer window, points to the charge that was wrong, and proposes a refund for the clerk to grant. Staff download each month's refunds for the operator to pay.

## Starting it

    ADMIN_EMAIL=you@example.com ADMIN_PASSWORD=a-long-password stet run --watch

That needs Node 22.15 or later. Open http://127.0.0.1:8081, sign in as that supervisor, and enter the fares. Then join as a rider in another browser, with the code that's printed in place of mail. Nobody can handle their own complaint, so trying it takes both accounts.

To check a change, run `stet prove --thorough` and `stet test --thorough --scripts`. Run `stet accept` if a saved type has changed.

[NOTES.md](NOTES.md) has the rules and the open questions. Start reading the code at share/replay.stet, which both the server and the page use, then src/state.stet for the saved data and its rules, and src/access.stet for who sees what. The screens are in site/src/.

## What's proved
For any taps and any fares:
- Each tap is replayed once, in time order. It gets its service's transfer fare just when it's inside the open window, and a transfer never restarts that window.
- Nobody owes two full fares within one window.
- The refund leaves the rider having paid just what was due, or is zero if they paid less. It's never more than they were charged.

For every change that the server can make:
- No two complaints are refunded for the same card's day.
- A granted refund equals the replay of the confirmed taps under the fares in force that day, with no tap left unchecked.
- Only staff confirm taps and decide complaints, and never those filed from their own account.
- A complaint stays in the name of whoever filed it, is never deleted, and never changes once it's closed.
- Only a supervisor changes the fares.

These proofs trust Stet's store, and don't rule out a panic. Those about changes say what's never saved, so it's only tested that a refund that's owed can be granted.

## What's only tested
- Riders see only their own complaints. Complaints are private rows, and the function that opens one for a rider is proved to open only theirs. That no reply gives another's away is tested, by comparing a rider's replies with and without it.
- Reading a typed card number or amount, Bogotá's dates, ties within a minute, and the limits in NOTES.md.
- Stale screens, clerks acting at once, lost replies, crashes and restarts.
- Everything that the page shows, the ledger and its download, mail, and accounts.

## Parts
The tables are extra/data_table, and the dialogs, menus, tabs and toasts are Stet's widgets. The clerk's checklist is a plain list, since its rows are controls that wrap on a phone. The services are a plain select, as there are only four. The trip drawing is written by hand, because Stet has no part for charts.

## Putting it online
Stet's pages are experimental, and `stet doc KNOWN.pages` lists their known bugs.

For a hosting service, run `stet release --verify --target x86_64-linux-gnu` and then `stet deploy docker`, which adds a Dockerfile and out/backup. Ship everything in out/, and give it these settings. `stet doc DEPLOY BACKUPS` has the rest.
- HOST=0.0.0.0 serves other machines, and PORT is 8080 by default. HOSTS lists the names that people call it by, separated by commas, such as notes.example.com or a router's nas.lan or nas.fritz.box. The server refuses any other, apart from an address or a local name such as localhost.
- STET_BEHIND_PROXY=https says that a proxy in front of it handles TLS. With no proxy, as on a local network, set it to `none`. Passwords and cookies then travel unencrypted.
- DATA is the folder that it saves in, which has to be on a disk that lasts. After the first start, set DATA_THERE=1, so that it won't start empty if that disk is missing. Back it up with `out/backup --from FOLDER --to NEW_FOLDER`, and never with cp.
- ADMIN_EMAIL and ADMIN_PASSWORD add a supervisor. Use an address that's yours, since its mail can reset the password. Supervisors can demote or disable each other, and if none can sign in, a new address adds another.
- SMTP is the mail relay's HOST:PORT, and SMTP_LOGIN is user:password@HOST if it needs a login. MAIL_FROM is the sender's address, and SITE_URL is where a mail's links lead. Without mail the server starts, but nobody can join.

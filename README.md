# Are the Reviews Coming

A journal's review progress board. An editor records how many reviews each manuscript needs and who has agreed to write them. Reviewers check in to confirm a date, move it or withdraw, and are reminded by email. Only recent check-ins count. Authors see when enough reviews should be in hand, with no names, and the editor sees which papers need another reviewer now.

    ADMIN_EMAIL=you@example.com ADMIN_PASSWORD=a-long-password stet run --watch

Open http://127.0.0.1:8081 and sign in with those, as the editor in chief. Record a manuscript, and invite its authors and reviewers as you go. `stet run` prints the mail in place of sending it. That and the tests need Node 22.15 or later.

Anyone can join, with a code that's mailed to them, unless share/joining.stet says otherwise. Editors can invite and disable authors and reviewers. Editors in chief give roles, and can demote or disable each other. NOTES.md has the rules, and the questions that the brief left open.

## What's proved and what's tested
`stet prove` shows these for every input:
- **The outlook.** Given a paper's reviews and the day, it's the first date by which enough live promises are due. There's none exactly when too few are live, and it's never in the past. A live promise is one that's still awaited, was confirmed in the last 14 days and whose date hasn't passed.
- **The editor's flag.** A paper isn't flagged as needing a reviewer while it has a date. One that's short of live promises is flagged, unless an awaited reviewer who has yet to confirm was added in the last 7 days. How many more to find is only tested.
- **Every change to saved data** keeps these. Only the reviewer makes or renews a promise, as of that day, and not for a day that has passed. Only an editor who didn't write a paper changes it, or adds, ticks off or releases its reviewers. No author is an awaited or received reviewer of their own paper. A closed paper's reviews don't change. Each change to a review adds to its history, which is never rewritten. That an entry says the right thing is only tested.
- **Names and notes.** An author's list of papers is the same whatever anyone is called and whatever any note says. The function that opens a manuscript for an editor refuses its authors. The only function that can read a note gives it just to its writer or an editor, and never to an author of the paper that it's asked about.

The rest is only tested, by `stet test`, mostly in scenes that run the real page against the real server:
- That each screen is given the right paper's reviews and the right day, and shows the right figures and drawing.
- That no call tells an author who is reviewing or what a note says, even if they're an editor. Those tests play a scene twice with a different secret, and compare the replies.
- Reminders and other mail, accounts and roles, old screens, races, lost replies and restarts.

The app can't stop an editor in chief from giving a second account of their own an editor's role, or an editor who wrote a paper from guessing by who has lately been invited.

## Where things are
- src/review.stet, outlook.stet and progress.stet work out what's counted. Start there.
- src/state.stet has the saved data, rules.stet how it may change, and access.stet who may see it.
- The other files in src/ export what the screens in site/src/ call. The .tests files are the tests, and src/sample.tests has a busy journal for screenshots.
- package.stet limits what the server and the page can access.

The page uses Stet's look, data tables, comboboxes, dialogs, menus, tabs, toasts and icons. The timeline and the meter are drawn by hand, since Stet has no part for charts. A paper's reviewers are a plain list and not a data table, since they're a few rows with buttons and have no columns to sort.

## Putting it online
Stet's pages are experimental. Run `stet accept` after changing a saved type.

For a hosting service, run `stet release --verify --target x86_64-linux-gnu` and then `stet deploy docker`, which adds a Dockerfile and out/backup. Ship everything in out/, and give it these settings. `stet doc DEPLOY BACKUPS` has the rest.
- HOST=0.0.0.0 serves other machines, and PORT is 8080 by default. HOSTS lists the names that people call it by, separated by commas, such as notes.example.com or a router's nas.lan or nas.fritz.box. The server refuses any other, apart from an address or a local name such as localhost.
- STET_BEHIND_PROXY=https says that a proxy in front of it handles TLS. With no proxy, as on a local network, set it to `none`. Passwords and cookies then travel unencrypted.
- DATA is the folder that it saves in, which has to be on a disk that lasts. After the first start, set DATA_THERE=1, so that it won't start empty if that disk is missing. Back it up with `out/backup --from FOLDER --to NEW_FOLDER`, and never with cp.
- ADMIN_EMAIL and ADMIN_PASSWORD add an editor in chief. Use an address that's yours, since its mail can reset the password. If none can sign in, a new address adds another.
- SMTP is the mail relay's HOST:PORT, and SMTP_LOGIN is user:password@HOST if it needs a login. MAIL_FROM is the sender's address, and SITE_URL is where a mail's links lead. Without mail, nobody can join or be invited, and no reminders go out.

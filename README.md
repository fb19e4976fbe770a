# Are the Reviews Coming

This web app tells a journal when each manuscript's reviews should be in. An editor records how many reviews a paper needs and who has agreed to write them, and ticks them off as they arrive. Reviewers check in to confirm a date, move it or withdraw, by a mailed link that needs no password. Authors see a date and no names. The editor sees which papers need another reviewer now, and how many reviews each person already owes.

## Try it
You need Stet, and Node 22.15 or later. Start the app from this folder:

    ADMIN_EMAIL=you@example.com ADMIN_PASSWORD=a-long-password stet run

It saves its data in data/, and prints each mail in the terminal in place of sending it.

1. Open http://127.0.0.1:8080, and sign in with that address and password. You're the editor in chief.
2. Press **New manuscript**. Give it the title Moths and the reference 2027-001, and set Reviews needed to 1.
3. Press **Invite someone new** beside Authors, and invite Ann at ann@example.com. Then press **Record manuscript**.
4. Press **Invite someone new** beside Reviewer, and invite Rae at rae@example.com. Then press **Add reviewer**.
5. Press **Sign out**. In the terminal, find Rae's mail "Please confirm your review date". Open its link, and press **Confirm**.
6. Open the link in Ann's invitation, which is the first mail, and choose a password. Press **Sign in with it**, and sign in as ann@example.com.

Ann's screen says that the reviews of Moths are expected by the date that Rae confirmed, which is in 28 days.

Anyone can also join by themselves, with a code that's mailed to them, unless share/joining.stet says otherwise. Editors invite and disable authors and reviewers. Editors in chief give roles, and can demote or disable each other.

## How the date is worked out
If three more reviews are needed, the outlook is the third earliest live promise. With too few there's no date.
- The date that an editor records isn't a promise until the reviewer has confirmed it. A date can be from today to 365 days ahead.
- A promise is live through its date, and through the 14th day after the reviewer's last check-in, whichever ends first.
- A reviewer is new for 7 days after they're added or the paper is reopened, until they confirm or their date passes. They give the authors no date, but the board doesn't yet ask for someone else.
- A reviewer can confirm or move their date 10 times a day on one paper, signed in and by link together. That limit never stops a withdrawal.
- A mailed link works through the 30th day after its mail.
- Days end at midnight UTC, so that everyone sees the same outlook.

share/periods.stet has those periods, and NOTES.md has the rest of the rules.

## Limits
**Anyone who has a reviewer's mail and is signed out can check in on that review,** or withdraw from it, until its link expires or ends. That includes an editor to whom it's quoted, and anyone it's forwarded to. The history then names the reviewer, and says "by link". To end a review's links early, release the reviewer and add them again.

**Timing gives a faint hint of who is reviewing.** A request for links gets the same reply in the same time for every address. But if that address owes a review, the work that follows makes the next few calls 0.2 to 0.6 ms slower in all. From the server's own machine, a stranger who timed those guessed right for 226 of 360 addresses, where chance gives 180. That hasn't been tried over a network.

**The app knows a person only by their address, and an author only by a paper's list of authors.**
- Someone with two addresses can be on a paper twice. An editor in chief can make a second account of their own an editor, and read who is reviewing their paper.
- An editor who is left off a paper's authors, or taken off them, sees its reviewers and their earlier notes. One who is listed may still guess from who has lately been invited.
- People choose their own names, so an editor has to go by the address, and spot a lookalike such as rae@uni.examp1e for rae@uni.example. A search ignores accents, so it may offer jo@bucher.example for jo@bücher.example.

**Addresses with accents need care.** A domain's two spellings, as in jo@bücher.example and jo@xn--bcher-kva.example, are one address.
- If an earlier release gave each spelling an account, they aren't merged, so one could be made a reviewer of the other's paper. Chromium's email fields always send the ASCII spelling, so they can't reach the accented account of such a pair.
- Those fields also send ß as ss and ς as σ, which makes another domain, so type such a domain in its xn-- spelling. They refuse an accent before the @.
- ADMIN_EMAIL is saved as it's spelled, so give it in ASCII.

**The app doesn't show whether a mail arrived.** "Reminded" means that one was queued, and only the server's log says if it was refused.

**Two screens can mislead.** A link's page that stays in view doesn't follow the day until it's reloaded. And if an editor invites a reviewer, picks someone else and then invites the first again, the Reviewer field stays on the second.

## What's proved and what's only tested
`stet prove` shows that what's called proved here holds for every input. `stet test` runs the tests, mostly as scenes of the real page against the real server, and some of them need Chromium.

The proofs are about the server, and take Stet's store and accounts on trust. They say nothing of a call that panics, or of rows that an earlier release saved. **What a form sends, what a screen shows and what a mail says are only tested.** So are reminders' dates, signing in, searching, telling whether two addresses are the same, and what happens in a race, a lost reply or a restart.

### The figures
- **Proved:** The outlook follows the rule above, and is never in the past. A paper is flagged exactly when its reviews in hand, live promises and new reviewers are too few. The board, a paper's screen and an author's list are sent the right papers, each with its own figures as of today. The reviews that a person owes are counted once each, and leave out the editor's own papers.
- **Only tested:** The board gives the right reasons, the lists of reviewers and of a reviewer's own reviews are right, and People and a search both send today's count of reviews owed.

### Changes to papers and reviews
- **Proved:** Only the reviewer promises or withdraws. A promise is for today to a year ahead, is made at most 10 times a day, and counts at once. Only an editor who didn't write a paper changes it or its reviewers, and no author reviews their own paper. A review starts unconfirmed, and one that's awaited does so again when its paper is reopened. A closed paper's reviews don't change, and no paper or review is deleted. Each change to a review adds to its history, nothing else does, and it's never rewritten.
- **Checked on every change as the server runs:** A history's new entry has the step that was taken, by whom and when. No two papers have the same reference, and only an editor sets someone else's name.
- **Only tested:** Each button takes the step that it names, and a valid request gets through. Generated histories give the same answers on the server and on a plain model.

### Links
- **Proved:** A link opens only its own review, and not after its 30 days or while its reviewer is disabled. Every link that doesn't work gets the same reply. A review's links are removed once it's no longer awaited or its paper is closed. A check-in by link needs a working link with nobody else signed in, and changes no other review. These assume that a code of 128 random bits is never guessed or repeated, and that an account's id is never reused.
- **Only tested:** A link is only made for an awaited review of an open paper, and each mail has the right one. Its code is never logged or saved, and using it signs nobody in. Opening one goes by who is really signed in and by today's date. A request for links gets the same reply for every address, and is served once a day.

### Accounts
- **Proved:** Someone who has only joined isn't an editor, and only the call for giving a role changes one. An author of an open paper can't disable or enable anyone, or cancel an invitation. An author's invitation is never cancelled. A reviewer who is recognized after a cancelled invitation can't join that paper again while the old review stands. No reminder is recorded for someone who is disabled or whose invitation was cancelled.
- **Only tested:** Giving a role takes an editor in chief, and a returning reviewer is recognized by their address. An author who is refused gets the same words whoever they aim at.

### Who is reviewing, and their notes
- **Proved:** An author's list is the same whoever is reviewing and whatever they've written, and what a link's holder is sent depends on no name, note or other review. Beyond those two, a person learns only of their own reviews, and an editor also of those on papers that they didn't write. That covers the replies and refusals about papers, reviews, histories, reminders and reviews owed, and about disabling, enabling and cancelling. The proofs list those calls by hand.
- **Only tested:** The other calls about people and accounts tell an author nothing of reviewers or notes, and no call tells a reviewer who wrote a paper, unless they're an editor. These tests play a scene twice with a different secret, and compare the replies to every call. How long a reply takes is neither proved nor tested.

## Working on it
To have the page follow your edits, run this and open http://127.0.0.1:8081. Without the first two settings, each mailed link would open a blank page.

    SMTP=log SITE_URL=http://127.0.0.1:8081 ADMIN_EMAIL=you@example.com ADMIN_PASSWORD=a-long-password stet run --watch

- Start with src/review.stet, outlook.stet and progress.stet, which work out what's counted.
- src/state.stet has the saved data, rules.stet and rules/ say how it may change, and access.stet says who may see it.
- src/address.stet decides whether two addresses are the same.
- src/links.stet has what a mailed link can do. reviewer_mail.stet makes the links, and new_links.stet mails new ones on request.
- src/facts.stet has the words that claims use for saved rows, and the privacy files prove that reviewers stay hidden. None of those runs.
- Most other files in src/ export what the screens in site/src/ call.
- The .tests files are the tests. They share the helpers in src/helpers.tests and the journals in sample.tests.
- package.stet limits what the server and the page can access.

The page uses Stet's look, data tables, comboboxes, dialogs, menus, tabs, toasts and icons. The timeline and the meter are drawn by hand, since Stet has no part for charts. A paper's reviewers are a plain list and not a data table, since they're a few rows with buttons and have no columns to sort.

## Putting it online
Stet's pages are experimental. Run `stet accept` after changing a saved type.

For a hosting service, run `stet release --verify --target x86_64-linux-gnu` and then `stet deploy docker`, which adds a Dockerfile and out/backup. Ship everything in out/, and give it these settings. `stet doc DEPLOY BACKUPS` has the rest.
- HOST=0.0.0.0 serves other machines, and PORT is 8080 by default. HOSTS lists the names that people call it by, separated by commas, such as notes.example.com or a router's nas.lan or nas.fritz.box. The server refuses any other, apart from an address or a local name such as localhost.
- STET_BEHIND_PROXY=https says that a proxy in front of it handles TLS. With no proxy, as on a local network, set it to `none`. Passwords and cookies then travel unencrypted.
- DATA is the folder that it saves in, which has to be on a disk that lasts. After the first start, set DATA_THERE=1, so that it won't start empty if that disk is missing. Back it up with `out/backup --from FOLDER --to NEW_FOLDER`, and never with cp.
- ADMIN_EMAIL and ADMIN_PASSWORD add an editor in chief. Use an address that's yours, since its mail can reset the password. If none can sign in, a new address adds another.
- SMTP is the mail relay's HOST:PORT, and SMTP_LOGIN is user:password@HOST if it needs a login. MAIL_FROM is the sender's address, and SITE_URL is where a mail's links lead. Without mail, nobody can join or be invited, and no reminders or links go out. SMTP=log prints each mail with its link, so keep that for your own machine. A link's code goes in the bodies of calls and in their Stet-Queries header, so have a proxy log neither.

# Are the Reviews Coming

A journal's review progress board. An editor records how many reviews each manuscript needs and who has agreed to write them. Reviewers check in to confirm a date, move it or withdraw, and are reminded by email, with a link that needs no password. Only recent check-ins count. Authors see when enough reviews should be in hand, with no names, and the editor sees which papers need another reviewer now, and how many reviews each person already owes.

    ADMIN_EMAIL=you@example.com ADMIN_PASSWORD=a-long-password stet run --watch

Open http://127.0.0.1:8081 and sign in with those, as the editor in chief. Record a manuscript, and invite its authors and reviewers as you go. `stet run` prints the mail in place of sending it. That and the tests need Node 22.15 or later, and six tests need Chromium.

Anyone can join, with a code that's mailed to them, unless share/joining.stet says otherwise. Editors can invite authors and reviewers, and disable them unless the editor has an open paper of their own. Editors in chief give roles, and can demote or disable each other. NOTES.md has the rules, and the owner's answers to what the brief left open.

**We can't know who holds a mail. Anyone who has it and is signed out can check in on that review,** which includes withdrawing from it, until its link expires or ends. That goes for an editor to whom a reviewer quotes it, and for anyone it's forwarded to. The history then names the reviewer, and says "by link". To end a review's links early, release the reviewer and add them again.

## What's proved and what's tested
`stet prove` shows these for every input. It takes Stet's store and accounts on trust, and says nothing of a call that panics.
- **The outlook** is the first date by which enough live promises are due. There's none exactly when too few are live, and it's never in the past. A live promise is one that's still awaited, was confirmed in the last 14 days and whose date hasn't passed.
- **How many more reviewers to find** is the number needed, less the reviews in hand, the live promises and the new reviewers. A new reviewer was added, or had their paper reopened, in the last 7 days, has yet to confirm since, and has a date that hasn't passed. A paper is flagged exactly when that leaves any to find.
- **The right paper, today.** The board, an editor's panel for a paper and an author's list give the outlook and counts of that paper's own saved reviews, as of the server's day. The board has every open paper that the editor didn't write, and no other, with the flagged ones first. An author's list has all their papers, and no other. The proof stops at the server's reply.
- **Reviews owed.** The load that's worked out for a person on a given day is the number of their reviews that are awaited on open papers which the editor didn't write, each counted once. The overdue are those of them whose date is before that day, so there are never more than are owed. That includes the accounts that are remembered for their address from cancelled invitations. That People and a search both send this load, as of the server's day, is only tested.
- **Every change to saved data** keeps these, whichever call or job makes it. They aren't proved of rows that an earlier release saved.
  - Only the reviewer withdraws, or makes or renews a promise, which is as of that day. They're either signed in, or the change uses a working link to that review with nobody else signed in. A new date is from today to a year ahead.
  - A reviewer confirms or moves their date at most 10 times in a day on one paper, signed in and by link together. Each adds one to that day's count, and nothing else changes it.
  - A review starts unconfirmed, as of the day that it's added.
  - Only an editor who didn't write a paper changes it, or adds, ticks off or releases its reviewers.
  - No author is an awaited or received reviewer of their own paper.
  - A closed paper's reviews don't change, and no paper or review is deleted.
  - A paper is reopened with no awaited review confirmed. That change can only start awaited reviews again, as of that day and with the dates that they had. No other change gives an awaited review a new 7 days.
  - Each change to a review adds to its history. Nothing else does, and it's never rewritten.
  - No reminder is recorded for someone who is disabled, or whose invitation was cancelled.
  - A link is only made for an awaited review of an open paper, as of that day, and is never changed. The change that ticks off, withdraws or releases a review, or closes its paper, removes its links.
- **Links.** A code opens a review exactly when a link with its hash is still saved, was made no more than 30 days before the server's day, and is for a review whose reviewer has an account, isn't disabled and isn't the paper's author. Every other code gets one and the same reply. Anyone else who is signed in is only told to sign out. The reply has that paper's title and reference, that review's date, standing and revision, the days left to check in, whether it was confirmed today, and today's date. A check-in by link that succeeds was made on those same terms, from a screen that was up to date. It changes no other review, history, paper or account. Neither its reply nor the page's depends on any name, note or history, or on another review or paper. That a removed link never comes back rests on each new code's being 128 random bits, and that a cancelled invitation's stay dead on Stet's never reusing an account's id.
- **Roles.** Someone who has only joined isn't an editor. Only the call for giving a role changes one, so an invitation doesn't. That this call takes an editor in chief is only tested.
- **Editors who are authors.** Every call to disable or enable someone, or to cancel an invitation, is refused if the caller is an author of an open paper, and no other code does those things. That the refusal is the same whoever they aim at is only tested.
- **Steps.** The function that changes a review accepts a step exactly when the paper, the review, the date and the day's count of check-ins allow it. That count never stops a withdrawal. It then does what that step means, and records the step, the time, and the caller or else the link's reviewer. A check-in that succeeds is the reviewer's live promise, for the date that they gave.
- **Cancelled invitations.** An author's is never cancelled. While a cancelled account is a paper's awaited or received reviewer, no change adds a later account that's found to have its address as a reviewer or an author. Remembering that address and finding it again are only tested.
- **Who is reviewing, and their notes.** An author's list is the same whichever people a paper's reviews belong to, whatever they're called and whatever they've written. Apart from those that take a link, every other call about papers, reviews, histories or reminders gives the same reply or refusal whatever is in the reviews that the caller may not know of, or whether there are any. So do disabling, enabling and cancelling an invitation. A person may know of their own reviews, and an editor of those on papers that they didn't write. For the call that says which of a paper's reviewers can't sign in, this covers finding the reviewers, and not looking up their accounts. For People and a search, it covers each person's load, and not who is listed. These proofs list the calls by hand, and don't cover mail or how long a reply takes.

These are checked on every change as the server runs, and aren't proved for every call:
- A new entry in a history has the step that was taken, by whom, when and whether by link.
- Only an editor sets someone else's name.
- No two papers have the same reference.

The rest is only tested, by `stet test`, mostly in scenes that run the real page against the real server:
- That each screen shows the figures that it's sent, and draws them right.
- What's in the board's reasons, the list of a paper's reviewers with its marks for those who can't sign in, and a reviewer's own list.
- That People and the matches for a reviewer agree on what's owed, that People sorts by it, that a phone cuts none of it off, and that a match for an author doesn't show it.
- That nothing covers "Invite someone new", and that an editor who is asked whose authors to keep is shown the other list.
- That each button takes the step that it names, and that a valid request gets through. Two tests play generated histories on the server and on a plain model, one of them for which links work.
- That the calls about people and accounts don't tell an author who is reviewing or what a note says, and that no call tells a reviewer who wrote a paper, unless they're an editor. Those tests play a scene twice with a different secret and compare the replies to every call, including any that's added later.
- That each mail which asks for a check-in has a link to its own review, that the code is in no log and isn't saved, and that using it signs nobody in.
- Requests for new links: who is mailed, once a day, and that the reply is the same for every address. A request only queues a job and reads no review, so the time that it takes shouldn't depend on who is reviewing. That isn't tested.
- That a link's page fits a phone and doesn't call a good link dead while it loads, and that a badge on People leaves room after the name.
- Reminders and other mail, accounts, searching for people, old screens, races, lost replies and restarts.

The app knows a person by their address. So it can't stop someone with two addresses from being on a paper twice, or an editor in chief from giving a second account of their own an editor's role. Nor can it stop an editor who wrote a paper from guessing by who has lately been invited.

## Where things are
- src/review.stet, outlook.stet and progress.stet work out what's counted. Start there. src/load.stet has what a person owes.
- src/state.stet has the saved data, rules.stet how it may change, and access.stet who may see it.
- src/links.stet is what a mailed link can do, new_links.stet mails new ones on request, and reviewer_mail.stet makes them.
- src/facts.stet has the words that claims use for saved rows, and the privacy files prove that reviewers stay hidden. None of those runs.
- The other files in src/ export what the screens in site/src/ call. The .tests files are the tests, and src/sample.tests has a busy journal for screenshots.
- package.stet limits what the server and the page can access.

The page uses Stet's look, data tables, comboboxes, dialogs, menus, tabs, toasts and icons. The timeline and the meter are drawn by hand, since Stet has no part for charts. A paper's reviewers are a plain list and not a data table, since they're a few rows with buttons and have no columns to sort.

## Putting it online
Stet's pages are experimental. Run `stet accept` after changing a saved type.

For a hosting service, run `stet release --verify --target x86_64-linux-gnu` and then `stet deploy docker`, which adds a Dockerfile and out/backup. Ship everything in out/, and give it these settings. `stet doc DEPLOY BACKUPS` has the rest.
- HOST=0.0.0.0 serves other machines, and PORT is 8080 by default. HOSTS lists the names that people call it by, separated by commas, such as notes.example.com or a router's nas.lan or nas.fritz.box. The server refuses any other, apart from an address or a local name such as localhost.
- STET_BEHIND_PROXY=https says that a proxy in front of it handles TLS. With no proxy, as on a local network, set it to `none`. Passwords and cookies then travel unencrypted.
- DATA is the folder that it saves in, which has to be on a disk that lasts. After the first start, set DATA_THERE=1, so that it won't start empty if that disk is missing. Back it up with `out/backup --from FOLDER --to NEW_FOLDER`, and never with cp.
- ADMIN_EMAIL and ADMIN_PASSWORD add an editor in chief. Use an address that's yours, since its mail can reset the password. If none can sign in, a new address adds another.
- SMTP is the mail relay's HOST:PORT, and SMTP_LOGIN is user:password@HOST if it needs a login. MAIL_FROM is the sender's address, and SITE_URL is where a mail's links lead. Without mail, nobody can join or be invited, and no reminders or links go out. SMTP=log prints each mail with its link, so keep that for your own machine. A link's code goes in the bodies of calls and in their Stet-Queries header, so have a proxy log neither.

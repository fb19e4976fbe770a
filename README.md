# Are the Reviews Coming

A journal's review progress board. An editor records how many reviews each manuscript needs and who has agreed to write them. Reviewers check in to confirm a date, move it or withdraw, and are reminded by email, with a link that needs no password. Only recent check-ins count. Authors see when enough reviews should be in hand, with no names, and the editor sees which papers need another reviewer now, and how many reviews each person already owes.

    ADMIN_EMAIL=you@example.com ADMIN_PASSWORD=a-long-password stet run --watch

Open http://127.0.0.1:8081 and sign in with those, as the editor in chief. Record a manuscript, and invite its authors and reviewers as you go. `stet run` prints the mail in place of sending it. That and the tests need Node 22.15 or later, and some of the tests need Chromium.

Anyone can join, with a code that's mailed to them, unless share/joining.stet says otherwise. Editors can invite authors and reviewers, and disable them unless the editor has an open paper of their own. Editors in chief give roles, and can demote or disable each other. NOTES.md has the rules, and the owner's answers to what the brief left open.

**We can't know who holds a mail. Anyone who has it and is signed out can check in on that review,** which includes withdrawing from it, until its link expires or ends. That goes for an editor to whom a reviewer quotes it, and for anyone it's forwarded to. The history then names the reviewer, and says "by link". To end a review's links early, release the reviewer and add them again.

## What's proved and what's tested
`stet prove` shows the rules below for every input. They share these limits:
- They're about the server. What a form sends and what a screen shows are only tested.
- They know accounts, and not people. An author is an account that's on the paper's list of authors now. Someone who was left off that list, or has a second account, is treated like anyone else.
- They take Stet's store and accounts on trust, and say nothing of a call that panics or of rows that an earlier release saved.

**The figures**
- **The outlook** is the first date by which enough live promises are due, and is never in the past. While reviews are still needed, there's no date exactly when too few promises are live. A live promise is still awaited, was confirmed in the last 14 days, and has a date that hasn't passed.
- **How many more reviewers to find** is the number needed, less the reviews in hand, the live promises and the new reviewers. A paper is flagged exactly when that leaves any to find. A reviewer is new for 7 days after they're added or the paper is reopened, until they confirm or their date passes.
- **The right paper, today.** The board, a paper's screen and an author's list are sent each paper's own outlook and counts, as of the server's day. The board has just the open papers that the editor didn't write, with the flagged ones first. An author's list has just their own papers.
- **Reviews owed** are a person's awaited reviews on open papers that the editor didn't write, each counted once. The overdue are those of them whose date has passed. That People and a search both send these figures, as of today, is only tested.

**Changes to papers and reviews**
- Only the reviewer makes or renews a promise, or withdraws. They're signed in, or use a working link to that review with nobody else signed in.
- A check-in can't be backdated, and counts at once for the date that was given. A new date is from today to a year ahead.
- A reviewer confirms or moves their date at most 10 times a day on one paper, signed in and by link together. That limit never stops a withdrawal.
- A review starts unconfirmed, as of the day that it's added.
- Only an editor who didn't write a paper changes it, or adds, ticks off or releases its reviewers.
- No author is an awaited or received reviewer of their own paper.
- A closed paper's reviews don't change, and no paper or review is deleted.
- After a reopening, no awaited review is confirmed. Each keeps its date, and nothing but a reopening gives it a new 7 days.
- Each change to a review adds to its history. Nothing else does, and it's never rewritten.
- No reminder is recorded for someone who is disabled, or whose invitation was cancelled.
- The function that takes a step, such as a check-in or a tick, accepts it exactly when the paper, the review, the date and the daily limit allow it. It does what that step means, and records the step, the time and who took it.

**Links**
- A link works through the 30th day after it was made, while its reviewer has an account, isn't disabled and isn't the paper's author. Opening any other link gives one and the same reply.
- A review's links are removed when it's ticked off, withdrawn or released, or its paper is closed. A saved link is never changed. That a new one is only made for an awaited review of an open paper is only tested.
- A link opens its own review, with that paper's title and reference. Anyone else who is signed in is only told to sign out. Two parts of opening a link are only tested: that it's judged by who is really signed in and by today's date, and the day that it gives for the next check-in.
- A check-in by link needs a working link and an up-to-date screen. It changes no other review, history, paper or account.
- Nothing that a link's holder is sent depends on a name, a note, a history, or another review or paper.
- These take it on trust that a link's code, which is 128 random bits, is never guessed or repeated, and that Stet never reuses an account's id.

**Accounts**
- Someone who has only joined isn't an editor. Only the call for giving a role changes one, so an invitation doesn't. That this call takes an editor in chief is only tested.
- An author of an open paper can't disable or enable anyone, or cancel an invitation. That the refusal is the same whoever they aim at is only tested.
- An author's invitation is never cancelled.
- If a reviewer's invitation is cancelled, a later account that's recognized as theirs can't join that paper, as a reviewer or an author, while the old review is awaited or received. Recognizing it by its address is only tested, both here and for the reviews that they owe.

**Who is reviewing, and their notes**
- An author's list is the same whoever is reviewing, whatever they're called and whatever they've written.
- Beyond that list and a link's page, a person learns only of their own reviews, and an editor also of those on papers that they didn't write. No other review affects a reply or a refusal about papers, reviews, histories, reminders or reviews owed, or about disabling, enabling or cancelling.
- Those proofs list the calls by hand. They leave out the other calls about accounts, who is listed on People or in a search, looking up reviewers' addresses and which of them can't sign in, requests for new links, mail, and how long a reply takes.

These are checked on every change as the server runs, and aren't proved for every call:
- A new entry in a history has the step that was taken, by whom, when and whether by link.
- Only an editor sets someone else's name.
- No two papers have the same reference.

The rest is only tested, by `stet test`, mostly in scenes that run the real page against the real server:
- That each screen shows the figures that it's sent, and draws them right.
- What's in the board's reasons, the list of a paper's reviewers with its marks for those who can't sign in, and a reviewer's own list.
- That People and the matches for a reviewer agree on what's owed, that People sorts by it, that a phone cuts none of it off, and that a match for an author doesn't show it.
- That a paper isn't saved while Authors holds words, and that a save keeps everyone whom the field shows. That Authors offers disabled people and Reviewer doesn't.
- That words with an "@" match addresses only, that a match starts with the true address whatever the name, and that a paper's rows and history give each reviewer's own address. That the Reviewer field is scrolled back to the address after a pick was only checked by eye.
- That a domain's two spellings are one address in each call that takes one, including for accounts that an earlier release saved.
- That cancelling an invitation asks first, and that no one press on People ends a link for good.
- That nothing covers "Invite someone new", and that an editor who is asked whose authors to keep is shown the other list.
- That each button takes the step that it names, and that a valid request gets through. Two tests play generated histories on the server and on a plain model, one of them for which links work.
- That the calls about people and accounts don't tell an author who is reviewing or what a note says, and that no call tells a reviewer who wrote a paper, unless they're an editor. Those tests play a scene twice with a different secret and compare the replies to every call, including any that's added later.
- That each mail which asks for a check-in has a link to its own review, that the code is in no log and isn't saved, and that using it signs nobody in.
- Requests for new links: who is mailed, once a day, and that the reply is the same for every address. How long a request takes isn't tested. It only queues a job, but that job slows the next calls a little if the address owes a review, as REVIEWS.md says.
- That a link's page fits a phone and doesn't call a good link dead while it loads, and that a badge on People leaves room after the name.
- Reminders and other mail, accounts, searching for people, old screens, races, lost replies and restarts.

The app knows a person by their address. So it can't stop someone with two addresses from being on a paper twice, or an editor in chief from giving a second account of their own an editor's role. Nor can it stop an editor who wrote a paper from guessing by who has lately been invited.

People choose their own names, so an editor has to go by the address, which starts each match and is on a paper's screen. **A lookalike address is the editor's to spot,** such as rae@uni.examp1e for rae@uni.example. A search ignores accents, so it may offer jo@bucher.example for jo@bücher.example.

A domain's two spellings, as in jo@bücher.example and jo@xn--bcher-kva.example, are one address. There are two limits:
- **If an earlier release gave each spelling an account, they aren't merged.** Each signs in by its own spelling and keeps its own papers and reviews, so one could be made a reviewer of the other's paper. Chromium's email fields always send the ASCII spelling, so can't reach the accented account while both exist. ADMIN_EMAIL is also saved as it's spelled, so give it in ASCII.
- Those fields also send ß as ss and ς as σ, which makes another domain. Type such an address in its xn-- spelling.

## Where things are
- src/review.stet, outlook.stet and progress.stet work out what's counted. Start there. src/load.stet has what a person owes.
- src/state.stet has the saved data, rules.stet how it may change, and access.stet who may see it.
- src/address.stet has a domain's two spellings, and punycode.stet reads the ASCII one.
- src/links.stet is what a mailed link can do, new_links.stet mails new ones on request, and reviewer_mail.stet makes them.
- src/facts.stet has the words that claims use for saved rows, and the privacy files prove that reviewers stay hidden. None of those runs.
- The other files in src/ export what the screens in site/src/ call. The .tests files are the tests, and src/sample.tests has a busy journal for screenshots.
- package.stet limits what the server and the page can access.

The page uses Stet's look, data tables, comboboxes, dialogs, menus, tabs, toasts and icons. The timeline and the meter are drawn by hand, since Stet has no part for charts. A paper's reviewers are a plain list and not a data table, since they're a few rows with buttons and have no columns to sort.

## Putting it online
Stet's pages are experimental. Run `stet accept` after changing a saved type.

For a hosting service, run `stet release --verify --target x86_64-linux-gnu` and then `stet deploy docker`, which adds a Dockerfile and out/backup. Ship everything in out/, and give it these settings. `stet doc DEPLOY BACKUPS` has the rest.
- HOST=0.0.0.0 serves other machines, and PORT is 8080 by default. HOSTS lists the names that people call it by, separated by commas, such as notes.example.com or a router's nas.lan or nas.fritz.box. The server refuses any other, apart from an address or a local name such as localhost.
- STET_BEHIND_PROXY=https says that a proxy in front of it handles TLS. With no proxy, as on a local network, set it to `none`. Passwords and cookies then travel unencrypted.
- DATA is the folder that it saves in, which has to be on a disk that lasts. After the first start, set DATA_THERE=1, so that it won't start empty if that disk is missing. Back it up with `out/backup --from FOLDER --to NEW_FOLDER`, and never with cp.
- ADMIN_EMAIL and ADMIN_PASSWORD add an editor in chief. Use an address that's yours, since its mail can reset the password. If none can sign in, a new address adds another.
- SMTP is the mail relay's HOST:PORT, and SMTP_LOGIN is user:password@HOST if it needs a login. MAIL_FROM is the sender's address, and SITE_URL is where a mail's links lead. Without mail, nobody can join or be invited, and no reminders or links go out. SMTP=log prints each mail with its link, so keep that for your own machine. A link's code goes in the bodies of calls and in their Stet-Queries header, so have a proxy log neither.

# Reviews
Since these were written, every bug below has been fixed but the blank page under `stet run --watch`, and the owner has answered each question. NOTES.md has the rules as they are now. Of the smaller things, only Enter in Authors was fixed.

## 2027-01-09, of commit 88233b4
I ran the built server with a mail relay of my own, drove it in Chromium and by direct calls, and used scenes where days had to pass. I tried:
- Dates at each limit and in far time zones. Odd titles, references and addresses. A paper with 600 authors, and 3,000 papers with 9,000 reviews, where each list took about 20 ms or less.
- Double clicks, reloads and Back in a form, lost replies, two editors on one paper, and two editors in chief who demote each other.
- Another person's link, two links in one tab, and reminders across a tick, a closing and a reopening.
- Thirty refused addresses beside a good one, and killing the server while it sent a mail.

I found two bugs, and no wrong outlook, flag or count of reviews owed.

### Bugs, worst first
**1. An author who is typed but not picked is dropped with no warning, and can then see the reviewers.**
- **Input:** Eve, eve@example.com, is an editor. Another editor opens New manuscript, types `eve@example.com` in Authors, fills in Title and Reference, and presses Record manuscript. They add Rae as a reviewer, and she checks in with the note "Weak methods".
- **Right answer:** Eve is saved as an author, or the form stops and says to pick her. Her address is still in Authors as the button is pressed, above "They'll see the outlook, and never who is reviewing", and SPEC.md says that authors never see reviewers' names or notes. The Reviewer field does stop, with "Choose one of the options."
- **What it did:** It saved the paper without her. The paper was on Eve's board, and its screen showed her Rae's name and note. The only sign is the line under the title, which says "No authors listed", or just "Ann" if Ann had been picked first. Save on the Edit screen drops her too. An author who isn't an editor would get no outlook.

**2. An address with an accented domain is taken for two people.**
- **Input:** In Chromium, invite Jo at `jo@bücher.example`. Search for that address as a reviewer. Then use the same spelling in direct calls, to ask for her links, to sign in and to invite her again.
- **Right answer:** It's Jo each time. NOTES.md says that a whole address always finds a person, and rule 7 that nobody reviews their own paper or counts twice on one.
- **What it did:** It listed her as `jo@xn--bcher-kva.example`, and the search found nobody. The request for links sent nothing, and her right password was refused. The invitation made a second account, whose mail goes to the same mailbox. Both accounts were accepted as reviewers of one paper, and on another she was both the author and the reviewer. Only the search fails from Chromium alone. The rest takes a caller that sends the address as it was typed, and I had no other browser to try.

### For the owner to decide
README.md or NOTES.md names each of these gaps. I tried them, and each could hurt someone.
- **Should taking an editor off a paper's authors show her its reviewers?** She can at once read every name and earlier note. The history doesn't record a change of authors, so once she's put back it shows nothing of that.
- **Should an editor in chief who has an open paper be able to make any account an editor?** She gave the role to a second account at `eve+2@example.com`, and read her reviewer's name from it.
- **Should cancelling an invitation ask first?** A reviewer who only uses links stays "Invited", so looks like someone to tidy away. One press on People ends her links, for good. In the next 13 days she got no mail, even on asking for links, while the board said that her paper was on track and its author had her date.
- **Is a faint timing hint acceptable under rule 17?** A request for links takes the same time for everyone, but the next few calls are 0.2 to 0.6 ms slower in all if that address owes a review. From the server's own machine, a stranger's guess was right for 226 of 360 addresses, where chance gives 180. I didn't try it over a network.

### Smaller things, not counted as bugs
- Invite Vic as a reviewer, pick Sam instead, and invite Vic again. The field stays on Sam, and Add reviewer adds him.
- Type a note on a link's page and reload it. The page quotes the unsent note, and still does when another reviewer's link is opened in that tab.
- A link's page that stays in view doesn't follow the day. After 16 days it still said "Promised" and "Confirmed today", until the tab was hidden and shown.
- Someone who is released and added again keeps the old reminder: "Agreed today to deliver by Apr 9 · reminded 6 days ago".
- A title with a very long word makes a paper's screen wider than a phone.

## 2027-01-09, a second look, of commit 8150f8c
I looked where the review above didn't, with the built server, a mail relay of my own, Chromium and scenes. I tried:
- Names that imitate an address, two people with one name, renaming, control characters in mailed titles, and 22 odd addresses.
- An editor who is made an author while the paper is on her screen, a session that ends in a form, a form left open over midnight, fast typing on a slow network, four languages, and 1,500 random steps on the page.
- Getting an editor's results as an author or a stranger, by live updates, the Stet-Queries header and the server's first draw. None came, and no malformed call put a link's code in the log.
- The reminders of 24 reviewers over 26 days, for dates at each edge. Each came on the right day.
- Upgrading data from two earlier commits, a deferred mail across an upgrade, a store that's cut short or damaged, and two servers on one folder.
- 20,000 accounts, where People's query took 100 ms and a search about 20 ms. Mistakes in the mail settings, and README.md's first command.

I found two more bugs, and no wrong outlook, flag or count of reviews owed. I couldn't try `stet deploy` or restoring a backup, since this toolchain lacks those tools.

### Bugs, worst first
**1. A stranger can be picked under someone else's address, by putting it in their name.**
- **Input:** Rae, rae@uni.example, has no account. Someone joins as bob@other.example, with the name `Rae Park (rae@uni.example) · Owes no reviews`, then 45 em spaces (U+2003), then `Bob Jones`. An editor types `rae@uni.example` in Reviewer, picks the one match and presses Add reviewer. Bob changes his name to Rae Park, and confirms the date.
- **Right answer:** No match, so that the editor invites Rae, or one that's plainly bob@other.example. Rule 7 knows a person by their address, and that's all that an editor has to go by. Anyone may join, including an author who has suggested Rae as a reviewer.
- **What it did:** Once he was picked, the field showed just "Rae Park (rae@uni.example) · Owes no reviews". The mail and its link went to Bob. The paper's screen then said "Rae Park, Promised", its author got Bob's date, and Rae heard nothing. There were two signs. His own address was at the far right of the open list, as if it were another person's, and his name looked odd on the paper's screen until he changed it.
- Authors has the same fault. With the name `Una Park (una@uni.example)` and 60 em spaces, a phone's list showed just those words, with his own address scrolled out of sight.

**2. After README.md's first command, each mailed link opens a blank page.**
- **Input:** Start the app by `stet run --watch`, as README.md says. Invite Rae, add her as a reviewer, and open the two links that are printed.
- **Right answer:** "Choose a password" and "Is your review coming?". README.md says to invite people as you go, and these links are how they get in.
- **What it did:** Both links lead to port 8080, where the page was still blank after 12 seconds, with no message. They work if the port is changed by hand to 8081. Plain `stet run` and the built server don't have this fault, so it only meets someone who is trying the app out.

### For the owner to decide
- **Should a paper's screen give each reviewer's address?** It has only names, and people can change theirs. Two reviewers called Wei Zhang had identical rows, so an editor can't tell whose review to tick off. Rae withdrew with a note and renamed herself Sam, and the history then said "Sam withdrew" on a paper that Sam still reviews. Rule 9 says that it's never rewritten.
- **Should it be possible to list a disabled person as an author?** Eve, an editor, was disabled. Authors said "No matches" for her address, inviting her was refused, and the editor who was recording her paper wasn't allowed to enable her. It was recorded without her, and once she was enabled she could read its reviewer's name and note.
- **Should an editor be able to add herself to a paper's authors?** She's told that another editor has to. Until one does, she can't give up her view of its reviewers.
- **Should an editor be told when the relay refuses a reviewer's address?** Vic's invitation, his first mail and a reminder were each refused with 550. The paper's screen said "reminded today" and "Enough people have agreed", and only the server's log knew. A mistyped address holds a place for a week, like any other.
- **Should taking back a tick mail a new link?** A tick on the wrong row ends that reviewer's links, even if it's undone at once. Rae's link stopped working, and her next mail came five days later. She could have asked for another.

### Smaller things, not counted as bugs
- Enter also sets off the first review's bug 1. If what's typed in Authors has no match, Enter records the manuscript at once, without that author.
- Escape closes "When will you deliver?" and discards the note in it, with no warning.
- Chromium's invitation form refuses `josé@example.com`, which the server accepts and mails.
- An invitation that was cancelled before commit 72a40e1 isn't remembered after an upgrade, so that person could be added to the same paper again.

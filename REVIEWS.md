# Reviews

## 2027-01-09, of commit 88233b4
I ran the built server with a mail relay of my own, drove it in Chromium and by direct calls, and used scenes where days had to pass. I tried:
- Dates at each limit and in far time zones. Odd titles, references and addresses. A paper with 600 authors, and 3,000 papers with 9,000 reviews, where each list took about 20 ms or less.
- Double clicks, reloads and Back in a form, lost replies, two editors on one paper, and two editors in chief who demote each other.
- Another person's link, two links in one tab, and reminders across a tick, a closing and a reopening.
- Thirty refused addresses beside a good one, and killing the server while it sent a mail.

I found two bugs, and no wrong outlook, flag or count of reviews owed.

### Bugs, worst first
**1. An author who is typed but not picked is dropped with no warning, and can then see the reviewers.**
- **Input:** Eve, eve@example.com, is an editor. Another editor opens New manuscript, types `eve@example.com` in Authors, fills in Title and Reference, and presses Record manuscript. They add Rae as a reviewer, and she checks in with the note "Weak methods".
- **Right answer:** Eve is saved as an author, or the form stops and says to pick her. Her address is still in Authors as the button is pressed, above "They'll see the outlook, and never who is reviewing", and SPEC.md says that authors never see reviewers' names or notes. The Reviewer field does stop, with "Choose one of the options."
- **What it did:** It saved the paper without her. The paper was on Eve's board, and its screen showed her Rae's name and note. The only sign is the line under the title, which says "No authors listed", or just "Ann" if Ann had been picked first. Save on the Edit screen drops her too. An author who isn't an editor would get no outlook.

**2. An address with an accented domain is taken for two people.**
- **Input:** In Chromium, invite Jo at `jo@bücher.example`. Search for that address as a reviewer. Then use the same spelling in direct calls, to ask for her links, to sign in and to invite her again.
- **Right answer:** It's Jo each time. NOTES.md says that a whole address always finds a person, and rule 7 that nobody reviews their own paper or counts twice on one.
- **What it did:** It listed her as `jo@xn--bcher-kva.example`, and the search found nobody. The request for links sent nothing, and her right password was refused. The invitation made a second account, whose mail goes to the same mailbox. Both accounts were accepted as reviewers of one paper, and on another she was both the author and the reviewer. Only the search fails from Chromium alone. The rest takes a caller that sends the address as it was typed, and I had no other browser to try.

### For the owner to decide
README.md or NOTES.md names each of these gaps. I tried them, and each could hurt someone.
- **Should taking an editor off a paper's authors show her its reviewers?** She can at once read every name and earlier note. The history doesn't record a change of authors, so once she's put back it shows nothing of that.
- **Should an editor in chief who has an open paper be able to make any account an editor?** She gave the role to a second account at `eve+2@example.com`, and read her reviewer's name from it.
- **Should cancelling an invitation ask first?** A reviewer who only uses links stays "Invited", so looks like someone to tidy away. One press on People ends her links, for good. In the next 13 days she got no mail, even on asking for links, while the board said that her paper was on track and its author had her date.
- **Is a faint timing hint acceptable under rule 17?** A request for links takes the same time for everyone, but the next few calls are 0.2 to 0.6 ms slower in all if that address owes a review. From the server's own machine, a stranger's guess was right for 226 of 360 addresses, where chance gives 180. I didn't try it over a network.

### Smaller things, not counted as bugs
- Invite Vic as a reviewer, pick Sam instead, and invite Vic again. The field stays on Sam, and Add reviewer adds him.
- Type a note on a link's page and reload it. The page quotes the unsent note, and still does when another reviewer's link is opened in that tab.
- A link's page that stays in view doesn't follow the day. After 16 days it still said "Promised" and "Confirmed today", until the tab was hidden and shown.
- Someone who is released and added again keeps the old reminder: "Agreed today to deliver by Apr 9 · reminded 6 days ago".
- A title with a very long word makes a paper's screen wider than a phone.

# Notes
There are no open questions. README.md has the rules about dates and deadlines, and the limits that a user has to know.

## Rules that always hold
Anyone may make an account, and sees nothing until an editor puts them on a manuscript. One person can be an author of one paper and a reviewer of another.

| Who | Sees | Does |
|-|-|-|
| An author | Their own papers: how many reviews are needed, in hand and promised, and the outlook | Nothing |
| A reviewer | The titles that they review, and their own dates and notes. No authors, and no other reviewers | Confirms a date, moves it or withdraws, with a note if they like |
| Whoever holds a reviewer's link, unless they're signed in as someone else | That one review's date and standing, and its paper's title and reference | Checks in on it as the reviewer |
| An editor | Every paper that they didn't write, with its reviewers and their notes | Records papers and reviewers, ticks off reviews, reminds or releases a reviewer, closes a paper and invites people |
| An editor in chief | The same as an editor | The same, and gives out roles |

1. Authors never see reviewers' names, addresses or notes, even if they're editors. So the reviews owed that an editor is shown leave out her own papers.
2. If three more reviews are needed, the outlook is the third earliest live promise, and so on for any number. With too few live promises there's no date.
3. A reviewer isn't counted once their date has passed, so the outlook is never in the past. Nor is one who has gone quiet, has withdrawn or has been released.
4. Only the reviewer can make or renew their promise, or withdraw. A promise can't be backdated, or be for a day that has passed. Every rule about promises and histories holds alike for a check-in by link and one made signed in.
5. A review starts unconfirmed, as of the day that it's added.
6. Only an editor who didn't write a paper can change it, add or release its reviewers, or tick off its reviews.
7. Saving a paper never drops an author whom the form still shows.
8. One address is one person, even after a cancelled invitation, and no name can pass for it. Nobody reviews their own paper, and nobody counts twice on one paper.
9. A closed paper's reviews don't change, and no promise that was awaited at its closing counts again until its reviewer has checked in.
10. No paper or review is deleted. Every change to a review is in its history, which has nothing else and is never rewritten.
11. A reminder is only recorded for someone who can be mailed.
12. Nobody who is an author of an open paper disables or enables an account, or cancels an invitation.
13. A link lets its holder see and check in on its one review, and nothing else. It signs nobody in, and accepts no invitation. Once it has expired or ended, it never works again.
14. A link appears only in its reviewer's mail, and never on an editor's screen or in the log of requests. No link's page, and no request for links, tells anyone who is reviewing or what a note says.
15. The reviews that a person owes are counted as of today, each once and only while it's owed, and no more are overdue than are owed. An editor's list of matches and her People agree on them.

## Other rules

### Papers and their authors
- A paper needs from 1 to 9 reviews, and may have more reviewers than that. Authors aren't told of any beyond what's needed.
- No two papers have the same reference, whatever its case.
- An editor can't list herself as an author. Another editor has to.
- A reviewer who has withdrawn or been released can be listed as an author, and is then only that.
- While Authors holds any words but spaces, a paper isn't saved. The form says to pick that person or clear the field, and keeps all that was entered. Picking or inviting someone clears the words.
- If another editor saves a paper's authors while someone is changing them, the later one is shown the names on that list, or that it's empty. Nothing is saved until they choose which to keep.

### Reviews
- Moving a date is a check-in too. A reviewer who has gone quiet, or whose date has passed, counts again as soon as they check in.
- A check-in over the daily limit is refused, saves nothing and says to try tomorrow. Refused attempts don't count, and being added again or a reopening doesn't reset the count.
- A note has up to 1,000 characters.
- A tick can be taken back, and the promise then stands as it did, even if the paper was closed and reopened while it was ticked off.
- A review can't be ticked off once its reviewer has withdrawn or been released. They can be added again, and start unconfirmed.

### Closing and reopening
- Authors of a closed paper see that review has ended, and no outlook.
- On reopening, every awaited review starts again unconfirmed, as of that day. It keeps its date, and is lapsed if that has passed. Its history shows the reopening and who did it. Received, withdrawn and released reviews are left alone.

### Mail to reviewers
- A reviewer is mailed when they're added or released, and when a paper that they still owe a review is closed or reopened. After a reopening, that mail and their reminders say so and ask for a check-in, until they've made one.
- They're reminded 2 days before their last day to check in, and once more if they miss it. That goes on even if the paper has enough reviews, until they're released or it's closed.
- An editor can remind a reviewer who is awaited but not counted, if they haven't had a reminder that day.

### Links
- Every mail that asks for a check-in has a new link to that review, and says how long it works. It needs no password, even if the invitation was never accepted or has expired. Opening it changes nothing.
- A link works any number of times, and a newer mail doesn't end it.
- It ends when the review is ticked off, withdrawn or released, the paper is closed, or the reviewer's invitation is cancelled. It's suspended while its reviewer is disabled, and its days run on meanwhile.
- Taking back a tick mails no new link. The reviewer gets one with their next mail, or by asking.
- A link's page shows no name, address, earlier note or history. After a check-in it says when the next is due, or that none is needed before the review's date.
- The history names the reviewer and says "by link", even if they were signed in as they used it.
- A link that has expired, ended, been suspended or been made up gives one and the same page, whoever is signed in, and that page offers new links.
- At a link that works, someone who is signed in as anyone else sees nothing of its review, can't check in by it, and is told to sign out first.
- Anyone can ask for an address's links, from that page or the sign-in screen, and the reply is always the same. That person gets the usual mail for each review that's awaited from them on an open paper, and a disabled person gets nothing.
- An address is served once in a UTC day. A request that sends nothing doesn't use up the day, so someone who asks while they're disabled can ask again once they're enabled.
- Those mails aren't reminders. They aren't shown as such, and don't put off a reminder or use up an editor's Remind.

### Names and addresses
- A search for a person shows up to 8 matches. Their whole address always finds them. Words with an "@" match addresses only, on People too.
- Every match for an author or a reviewer, and the picked reviewer, starts with the address, and then has the name. A name can be anything. A picked author is shown by name alone.
- On a paper's screen, each reviewer's row and each entry in the history gives that reviewer's address, unless their invitation was cancelled. The names there are today's.
- A domain's two spellings, such as bücher.example and xn--bcher-kva.example, are one address wherever one is typed: in a search for a whole address, on People too, and in inviting, joining, signing in, resetting a password and asking for links. A new account is listed by the ASCII spelling, and an older one as it was saved. If each spelling already had an account, the one that's typed decides which is meant, a search offers both, and they share one request for links a day.
- Searching and asking for links ignore any kind of space around an address. Signing in and resetting a password ignore only ordinary ones. Joining and inviting refuse an address with an ordinary space around it.

### Invitations, and people who can't sign in
- Inviting someone again before they've accepted sends a new link, and gives them the name that was typed. They keep their role and their papers.
- Cancelling anyone's invitation asks first. The question gives their address and the reviews that they owe, and says that their check-in links will end for good.
- An author's invitation can't be cancelled until they're off all their papers, though they can be disabled. Being a reviewer never stops it, since a refusal would hint at who is reviewing.
- If a cancelled reviewer's address gets a new account, that can't review or be an author of the paper until the old review is released.
- Someone who is disabled, or whose invitation was cancelled, gets no mail about reviews, and can't be reminded or added as a reviewer. Someone who is enabled again gets any reminder that's due at the next midnight.
- Such a reviewer counts until their time runs out, since a sudden change in the counts, the flag or the outlook would point at them. While their review is awaited, an open paper's screen marks them "Disabled" or "Invitation cancelled", and has no Remind button for them.
- Authors offers people who are disabled, marked "Disabled", and Reviewer leaves them out. Listing one as an author doesn't enable or mail them.

### Editors who write or review
- On their own paper an editor is only an author, so another editor has to handle it. They still see the journal's list of people, which doesn't say who reviews what.
- While that paper is open, even an editor in chief gets the same refusal whoever they try to disable, enable or cancel, and People says why those actions are missing. They can still invite people. An editor in chief still gives roles, since somebody has to appoint their paper's editor.
- An editor may review a paper, and stays its editor. So unlike other reviewers, they see its authors, its other reviewers and their notes, and can add themselves and tick off their own review.

### Reviews owed
- A review is owed while it's awaited on an open paper, whether it's unconfirmed, promised, quiet or lapsed. That includes the paper whose screen the editor is on. It's overdue from the UTC day after its date.
- A review that's still awaited under a cancelled invitation is owed by that address's new account, though they can't check in on it.
- Each match for a new reviewer says "Owes no reviews", "Owes 1 review" or "Owes 3 reviews, 1 overdue". The field then keeps the match's words as they were when it was picked. A match for an author says nothing of it.
- People has a column, "Reviews owed", with "0", "3" or "3 (1 overdue)" for everyone, even if they're invited or disabled. It sorts by the number owed, and the table's search doesn't read it.
- An editor with an open paper is told that her figures leave out her own papers. So two editors may see different figures for one person.
- The figures are only advice. They don't affect who matches a search or in what order, and nobody is refused or warned about for being busy.

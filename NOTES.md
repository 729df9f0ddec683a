# Notes

## Open questions
None.

## Rules that always hold
Who may do what:
- A **visitor** can join or sign in, and sees nothing that members have written.
- A **member** keeps a research list, reads every thread, posts queries and replies, dismisses threads from their own front page, and suggests spellings to link.
- A **moderator** also links and unlinks spellings, removes any query or reply, moves a duplicate's replies to the query that's kept, has no limit on posting, sees members' email addresses, and invites or disables members.
- An **admin** also gives out roles.

Matching:
- A thread matches one of my lines only when the county is the same, the years overlap, and the surnames share a Soundex code or a moderator's link.
- Every thread that matches one of my lines is on my front page, however old it is, unless I've dismissed it.
- A thread that I've dismissed comes back only when it gets a new reply. Editing it, moving replies to it, linking spellings or changing my lines doesn't bring it back.
- A query's number is never used again, so dismissing one never hides another.
- Only a moderator links or unlinks spellings.

What's new:
- I've seen a thread once I've opened its page, written in it, dismissed it or marked it as seen, whether or not it matched then.
- A thread is new for me while it's under Waiting and I haven't seen it. One that I've seen is never new for me again.
- "Mark all as seen" dismisses nothing, and never marks a thread that my screen hadn't counted.

Mail:
- If I want mail about new matches, I'm told of each thread that stays new for me exactly once, and never of one that isn't new for me. That mail has neither the queries' words nor my own lines, and doesn't make a thread seen.
- Mail about a reply isn't lost to an outage of any length, or to a refusal that clears within six days, so long as the reply is there and its reader still wants it.
- A crash or a broken connection during sending may repeat that one mail.

Privacy:
- Nobody else, not even a moderator or an admin, is shown or can change my research list, what I've dismissed, seen or been told of, or my choice of mail about new matches. README.md says what can be guessed from a count.
- Only the asker sees how many members match a query. That counts each current member once, never counts the asker, and never says who they are.
- A member is current from joining until they leave, even while they're disabled, and however long ago they last signed in. So nothing that a moderator or an admin does to an account changes a count, and nor does a dismissal.
- A disabled member can't sign in, and gets no mail of any kind, even one that was waiting or a code to join. A visitor who tries to join with their address is shown just what they would be for an unused one.
- Someone who has left has no account, research list, dismissals or suggestions, and nothing is kept of what they saw, were told of or chose. Someone who has been disabled keeps theirs.

Posts:
- Nobody else changes my name once I've joined, even after I've left. A moderator only names someone who is still invited.
- Nobody else posts under my account, or changes my words.
- Apart from moderators and admins, nobody posts more than 20 queries or 100 replies in any 24 hours. Removing a post doesn't give its place back, and nor does a restart. Edits and refused posts don't count.
- Only I or a moderator can remove what I posted, so an asker can't delete a query while it has replies.
- A moderator can remove all of an author's posts at once only if that author is disabled or has left. That removes all their replies, and each query of theirs that holds nobody else's reply, with the same effects as by hand. It never removes anyone else's words.
- Replies only move when a moderator or an admin removes their query as a duplicate. Either the duplicate goes and every one of its replies moves, or nothing changes. No reply is lost, doubled or reworded, and each keeps its author, its time and any "edited" mark. The kept query keeps its asker, words, label and "Solved" mark. Nobody is mailed about a move, and it uses nobody's allowance.
- Nobody is told that a reply has been removed while it can still be read. An edit or a removal from a screen that's older than a move takes effect where the reply now is, with the usual checks.

## Other rules that a member would notice
Lines and matching:
- Years run from 1000 to 2100, and both ends count, so 1800–1850 overlaps 1850–1900.
- A research list has up to 200 lines, and none of them twice.
- Soundex is the American census kind. Case, accents, spaces, hyphens and apostrophes make no difference, and a surname has to be written in Latin letters.
- Þ and þ match as "th" in a surname, a county or a search, and are shown as they were written.
- A county is the same with or without "County", "Co." or "Parish", and "Saint" and "Sainte" are "St" and "Ste". Spaces, hyphens and dots make no difference.
- A county that's typed and not picked is filled in if it can only be one place. Outside Britain and Ireland, that takes the whole name of its state or country, or a usual abbreviation.
- A link joins just the two spellings that it names, which can't share a code. Linking Knowles to Noles doesn't join Knowles to Nolles, which only sounds like Noles, and two links don't make a third.
- A suggested link is seen by its member, and by moderators, who aren't told whose it is. A member may have 20 waiting.
- A search by surname finds labels that sound like it, are linked to it or begin with it.
- A search by words looks in queries, and not in replies, and needs every word. Neighboring words that name a query's county, as matching compares counties, count as found, but another name for it, such as Salop, doesn't.

The front page:
- It has the member's own queries too if they match, and those that their askers have marked as solved. It's in order of the latest reply, or of asking if that's later, and so is Queries.
- It opens on Waiting, and a new thread is under the New tab as well. On that tab, choosing a line stays there, and each line's figure counts its new threads.
- "Mark all as seen" is on the New tab, and covers all its pages, for the chosen line or for all.
- A card shows the first three lines that match, and says how many more there are. The thread's page shows them all.
- On a narrow screen, the choice of a line is above the cards, and is one field however long the list is.
- Even a member's own reply brings a dismissed thread back. If that reply is removed, the thread is dismissed again.
- A dismissal is refused if a reply has come that the member's screen didn't have, even a moved one. So is removing the query.

Posts:
- A thread shows 20 replies to a page, in order of the times at which they were sent, with its own before moved ones in a tie. Posting one goes to the last page.
- A query or a reply that has been edited says so. One that's removed is gone for good.
- If a query is removed while a member is typing a reply to it, their unsent words are shown just under the message that says so.
- A post that's over the allowance is refused with the minute in which a place comes free, in the member's own time zone. What they typed stays in the form.
- What a member posted as a moderator counts against their allowance if they lose the role, and so does what they posted before the forum had allowances.
- Members can change their names, and two may have the same one.
- When a member leaves, their posts stay, under their name. A moderator or an admin has to give up the role before leaving.
- Removing all of an author's posts is offered on a thread's page, beside each of those posts. It's refused if the figures have changed since the moderator was told them, and a figure that's zero is left out.

Moves:
- "Remove as a duplicate" is on a thread's page, and takes the number of the query to keep. The moderator is shown that query's title and label, and how many replies will move if any will, and is on its page afterward.
- A move is refused, with the reason, for the duplicate's own number or one that isn't a query's. Once the moderator has been asked to confirm, it's refused only if either query has gone, or the duplicate has been edited or has had a reply, even a moved one.
- The author of a moved reply is mailed later replies, as if they had replied in the kept query. But having seen, dismissed or been told of the duplicate doesn't carry over, so the kept query may still be new for them.

Mail:
- Mail about new matches is daily at 07:00 UTC, weekly on Mondays at that time, or never. It starts as daily, whatever the choice about replies.
- One such mail tells of all that's new when it's sent and hasn't been told of, and isn't sent if that's nothing. Its subject gives the number. It lists the first 20 in the front page's order, and the rest count as told of too.
- In a forum from before that mail, members start as having seen the threads that they've dismissed or have a post in, and at never if they had turned off mail about replies. The first mail is at the next 07:00.
- A reply is mailed to the asker and to everyone else who has replied, unless they've turned that off, or it carries on a run. It does that if the thread's latest reply, not counting any that were removed, is its author's own and that one's run hasn't ended. A run ends 24 hours after its first reply was written, even if that has been removed, or when any replies are moved into or out of its query.
- Mail about new matches that's held up while the server or the relay is down goes once it's back, as one mail, unless the member has since chosen never or been disabled. Someone who is enabled again, changes from never or had a mail refused hears of what's still new in the next one that's due.
- Mail about a reply that's held up follows that reply. If it has been moved, the mail has the kept query's title and link, and goes to those who were owed it. If it has been removed, the next of its run that's left is sent in its place.
- A relay's answer that the address or the message is bad, such as 550 or 552, is a refusal. One that says to try later (4xx) or wants a login is an outage. Any other 5xx, such as 554, is a refusal for mail about a reply, and an outage for mail about new matches. Days of outage don't count toward a refused reply's week.

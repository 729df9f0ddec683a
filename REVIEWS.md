# Reviews

## 2027-01-09, at b40323e
Two bugs, both about what a member is told. No post was lost, and nobody could see or change what isn't theirs.

### What I tried
- **The built server, with a small local mail relay:** a visitor and a member on staff's routes, the largest and smallest numbers, control characters and mail commands in posts, and restarts after a kill. Of 3,000 replies that raced 120 tries at a move, each that was accepted was there once, in order, after a kill.
- **Scenes, some in Chromium:** typing, editing and removing during a move, the 21st reply on a bad network, odd addresses, random clicks, a phone's screen, and long outages of the relay.
- **Text and size:** 32 odd surnames, 36 typed counties, and a forum of 30,000 queries, where a search by words took 0.5 s.

In the cases below, Ann has asked query 1 and Cy query 2, both about Smith in Kent. "The move" is a moderator's removing 2 as a duplicate, and keeping 1.

### Bugs
**1. A member is told that their reply has been removed, while it's still there for everyone to read.**
- Input: Bo replies to 2 with "My living aunt is at 4 High St". He presses Remove on it and confirms, while his connection is down for ten seconds. In that time the move is made. It's the same with no outage, if he confirms just after the move and before his page has caught up.
- Right: either the reply goes, or he's told that it's still there, in query 1. The ticket says that the author of a moved reply "can still edit or remove it", and NOTES.md that a reply that's removed "is gone for good".
- Seen: the page says "That reply has been removed.", under "That query has been removed, or never existed." Query 1 still shows the reply, and Bo has no reason to look there. Saving an edit gets the same message. In the built server, `replies/remove` for reply 1 of thread 2 answers 404 with those words at any time after the move.

**2. A reply is never mailed if the relay is down for more than three days.**
- Input: in a scene, the relay goes down, Bo replies to 1, and the relay is back 74 hours later.
- Right: Ann is mailed the reply once it's back. NOTES.md says that a reply is mailed to the asker, and an outage isn't among its exceptions. An asker who has stopped visiting has no other way to hear.
- Seen: Ann had no mail in the next eight days, even after a restart. A mail about new matches that was held up by the same outage did go. After an outage of 70 hours, so did Ann's.

### For the owner to decide
Each of these follows the rules as they're written, and I saw each happen.
1. **After a move, someone may hear nothing of a reply that's meant for them.** Bo replies to 2, the move is made, and two hours after his reply he writes to Ann in 1. She's mailed neither, since the second counts as part of a run. Likewise, if Cy's reply is moved and Bo's was the latest in 1, she isn't mailed his next that day, though the ticket says that later replies are mailed to the authors of moved ones. Should a move end a run?
2. **The duplicate's asker is left waiting.** Cy, who has no reply of her own, isn't told of the move or mailed later replies. Her query's page doesn't say where its replies went. Should she follow the kept query?
3. **A move can take a new answer off a front page.** Di has dismissed 1. Bo then replies to 2, which is under her Waiting tab. After the move that tab is empty. This is the open question in NOTES.md.
4. **Any member can read lines out of the counts, without limit.** Edits use no allowance, so one query can be relabeled again and again. With 60 edits Cy found that somebody lists Pugh in Shropshire for exactly 1712–1747, though not who. Should changes of label be limited?
5. **Leaving and joining again gives a new allowance at once, even with the same address.** One address posted 60 queries in under a second, as three accounts. A moderator can't disable someone who has left, and has to clear each account's posts separately.
6. **A typed county with two names is two places.** A line in "Bayern, Germany" misses a query in "Bavaria, Germany", and moderators can't link counties.
7. **Three limits that few will meet:**
   - A restart let one member's replies in a thread send Ann 20 mails in half an hour, where the limit is ten a day.
   - Removing all of an author's posts was refused whole, for want of memory, when they had replied to 7,000 of the longest queries.
   - A front page with 200 overlapping lines took 10 s against 10,000 queries about that one family, and was refused for want of memory against 30,000. My research makes the same call, and is the only place to remove a line.

## 2027-01-09, at 1e66dd2
A second look at the same code, away from moves. Two small bugs, both mail that shouldn't have been sent. No post was lost, and nobody could see or change what isn't theirs.

### What I tried
- **Accounts:** expired invitations and codes, two admins demoting each other at once 200 times, a restart after the first admin has left, Back after signing out, and another member signing in under an open form.
- **Saved data:** upgrades from builds of 25e230a and 2d8fa3b, one with mail still owed, going back to them, a log cut short, and two servers on one folder.
- **Mail:** a relay that defers or refuses some mailboxes and takes the rest, and a clock that's ten days fast and then put right. In a copy with only the hour changed, a morning's round for 250 members and 2,003 matches took 3 s, and mailed nobody twice.
- **The page in Chromium, against the built server:** double clicks and taps, a held key, cards that move under the pointer, and typed counties. In scenes, I tried drafts, and a line that's replaced while it's being edited.
- **Two gaps that README.md names:** the asker's open page was sent nothing when another member saw or dismissed her query, or added a line that didn't match it. A leaver's choice of mail about replies was erased.

### Bugs
**1. After an outage of the relay, a member is mailed more than ten of one member's replies in a day.**
- Input: in a scene, Ann asks a query and the relay goes down. Bo and Cy then reply by turns, 80 minutes apart, 14 times each. The relay is back after 37 hours, and the server is never restarted.
- Right: Ann gets at most ten of Bo's in any one day. NOTES.md says so, and its only exception is a restart. Dropping the other four would lose mail that she's owed, so the owner may prefer to change the rule.
- Seen: she got all 14 within three hours. They began with his 10th, 8th, 9th and 6th, and none says when it was written.

**2. A disabled member is mailed if anyone tries to join with their address.**
- Input: an admin disables Bo. A visitor then fills in "Create an account" with Bo's address.
- Right: Bo gets nothing. NOTES.md and the People screen say that a disabled member "gets no mail", and "Forgot your password?" does send him none.
- Seen: he's mailed "Your code to join". Eight tries in the built server sent him five. The code doesn't let him in.

### For the owner to decide
I saw each of these happen.
1. **A full mailbox loses a reply's mail for good.** The relay answers "552 mailbox full" once, and is working a minute later. Ann is never mailed Bo's reply, nor his next an hour later, which is part of its run. Mail about new matches is tried again after such a refusal. This is a quicker way to the last review's second bug, so try it with that fix.
2. **A correction isn't mailed.** Bo replies with a wrong date, posts the right one a minute later, and removes the first. Ann is mailed only the wrong one. A run also has no end: of eight replies that were 23 hours apart, she was mailed only the first. Should the day count from the last reply that was mailed?
3. **An unused invitation keeps its owner out, though anyone else can join.** After a week, "Create an account" refuses the address and "Forgot your password?" mails nothing. Both say to ask to be invited again, but a visitor is shown nobody to ask. People still lists them as "invited", with no sign that it has expired. Should they be able to join by a code?
4. **A search for a county misses names that matching takes as the same.** "County Cork" and "Co. Cork" don't find a query labeled "Cork, Ireland", and the page says "No queries were found" and suggests asking one. Likewise "Saint Louis" misses "St. Louis, Missouri", and "Ross County" misses "Ross, Ohio". The field's label begins "A county".
5. **A county typed without its state can be filled in as a British or Irish one.** On leaving the field, "Queens" becomes "Laois, Ireland", and "Ross" becomes "Ross and Cromarty, Scotland", though the field's own example is "Ross, Ohio". Someone who doesn't look back lists a line in the wrong country. Meanwhile "York, PA" and "Cook, India" aren't filled in, and have to be picked.
6. **A stray dismissal can't be undone, and its notice doesn't name the query.** A double click dismisses only one. But on a phone's screen, two taps half a second apart dismissed two, since the next card's button moves into the same place. Should there be an Undo?
7. **A front page that's narrowed to a line that has since been removed says "Nothing is waiting just now",** while the member's other lines have matches. That takes an old address such as `/?line=1`, and the figures beside the lines are still right.

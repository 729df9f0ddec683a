# Reviews

## 2027-01-09, at b40323e
Two bugs, both about what a member is told. No post was lost, and nobody could see or change what isn't theirs.

### What I tried
- **The built server, with a small local mail relay:** a visitor and a member on staff's routes, the largest and smallest numbers, control characters and mail commands in posts, and restarts after a kill. Of 3,000 replies that raced 120 tries at a move, each that was accepted was there once, in order, after a kill.
- **Scenes, some in Chromium:** typing, editing and removing during a move, the 21st reply on a bad network, odd addresses, random clicks, a phone's screen, and long outages of the relay.
- **Text and size:** 32 odd surnames, 36 typed counties, and a forum of 30,000 queries, where a search by words took 0.5 s.

In the cases below, Ann has asked query 1 and Cy query 2, both about Smith in Kent. "The move" is a moderator's removing 2 as a duplicate, and keeping 1.

### Bugs
**1. A member is told that their reply has been removed, while it's still there for everyone to read.**
- Input: Bo replies to 2 with "My living aunt is at 4 High St". He presses Remove on it and confirms, while his connection is down for ten seconds. In that time the move is made. It's the same with no outage, if he confirms just after the move and before his page has caught up.
- Right: either the reply goes, or he's told that it's still there, in query 1. The ticket says that the author of a moved reply "can still edit or remove it", and NOTES.md that a reply that's removed "is gone for good".
- Seen: the page says "That reply has been removed.", under "That query has been removed, or never existed." Query 1 still shows the reply, and Bo has no reason to look there. Saving an edit gets the same message. In the built server, `replies/remove` for reply 1 of thread 2 answers 404 with those words at any time after the move.

**2. A reply is never mailed if the relay is down for more than three days.**
- Input: in a scene, the relay goes down, Bo replies to 1, and the relay is back 74 hours later.
- Right: Ann is mailed the reply once it's back. NOTES.md says that a reply is mailed to the asker, and an outage isn't among its exceptions. An asker who has stopped visiting has no other way to hear.
- Seen: Ann had no mail in the next eight days, even after a restart. A mail about new matches that was held up by the same outage did go. After an outage of 70 hours, so did Ann's.

### For the owner to decide
Each of these follows the rules as they're written, and I saw each happen.
1. **After a move, someone may hear nothing of a reply that's meant for them.** Bo replies to 2, the move is made, and two hours after his reply he writes to Ann in 1. She's mailed neither, since the second counts as part of a run. Likewise, if Cy's reply is moved and Bo's was the latest in 1, she isn't mailed his next that day, though the ticket says that later replies are mailed to the authors of moved ones. Should a move end a run?
2. **The duplicate's asker is left waiting.** Cy, who has no reply of her own, isn't told of the move or mailed later replies. Her query's page doesn't say where its replies went. Should she follow the kept query?
3. **A move can take a new answer off a front page.** Di has dismissed 1. Bo then replies to 2, which is under her Waiting tab. After the move that tab is empty. This is the open question in NOTES.md.
4. **Any member can read lines out of the counts, without limit.** Edits use no allowance, so one query can be relabeled again and again. With 60 edits Cy found that somebody lists Pugh in Shropshire for exactly 1712–1747, though not who. Should changes of label be limited?
5. **Leaving and joining again gives a new allowance at once, even with the same address.** One address posted 60 queries in under a second, as three accounts. A moderator can't disable someone who has left, and has to clear each account's posts separately.
6. **A typed county with two names is two places.** A line in "Bayern, Germany" misses a query in "Bavaria, Germany", and moderators can't link counties.
7. **Three limits that few will meet:**
   - A restart let one member's replies in a thread send Ann 20 mails in half an hour, where the limit is ten a day.
   - Removing all of an author's posts was refused whole, for want of memory, when they had replied to 7,000 of the longest queries.
   - A front page with 200 overlapping lines took 10 s against 10,000 queries about that one family, and was refused for want of memory against 30,000. My research makes the same call, and is the only place to remove a line.

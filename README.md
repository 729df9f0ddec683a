# Queries That Wait for Cousins

A family history forum where an old question resurfaces when someone arrives who is researching a similar surname in the same county and years.

Members keep a private list of the lines that they're researching, and post queries that are labeled the same way. Each front page shows the threads that match, however old, and says why. Those that a member hasn't seen are marked as new, and mailed to them daily or weekly. Askers see how many members match, and are mailed when somebody replies. Members suggest spellings that Soundex misses, and moderators link them. When a query has been asked twice, a moderator removes the duplicate, and its replies move to the one that's kept. SPEC.md is the brief, and NOTES.md has the rules.

A count is exact and immediate, and has limits. It may include disabled members, who can't reply. It also shows that somebody has such a line, so an asker may guess who in a small forum, or just after someone joins or leaves.

An outage of the mail relay only delays a mail about a reply. If the relay refuses one, as for a full mailbox, it's tried again once a day for a week, and then dropped.

The historic counties of Britain and Ireland are picked from a list. Elsewhere a member types the county and picks its state or country, so two spellings of a typed county are two places.

## Starting it

    ADMIN_EMAIL=you@example.com ADMIN_PASSWORD=a-long-password stet run --watch

Then open http://127.0.0.1:8081. This needs Node 22.15 or later. Anyone can join, with a mailed code, and `stet run` prints the mail in place of sending it. The two settings are optional, and add the first admin, who makes moderators under People. Any admin can demote or disable any other.

    stet prove --thorough             # proves the claims
    stet test --thorough --scripts    # runs the tests, some of them in Chromium
    stet accept                       # records the saved types, after they change

## What's proved
These are about the server, and not the page. They take its libraries on trust, including that sign-in finds the right member, and say nothing of a call that panics or runs out of memory. "A moderator" includes an admin.

- **Matching.** A line matches a query exactly when their counties are the same, their years overlap, and their surnames share a code or a link. Working out a Soundex code, and telling that two counties or two spellings are the same, are only tested.
- **The front page.** However old a match is, it's on exactly one of the front page's numbered pages, and nothing else is on them. That holds for all of a member's lines together and for each alone. A match is under Dismissed exactly when they've dismissed it and it has had no reply since, not counting any that were moved to it. It's under New, and its card says so, exactly when it's waiting and doesn't count as seen. The totals are exact, all of the member's lines are listed, and the cards are in order of each thread's saved time of activity. Setting that time, and a card's words and reasons, are only tested.
- **Seeing.** Asking, replying, dismissing and marking a thread as seen are each recorded, and the record stays while the member has an account. Nobody has such a record for a query before it's asked, or has been told of it. "Mark all as seen" is given just the threads that the New tab counts, and marking those changes nothing else. That these records are what makes a thread count as seen, on the front page and in mail, is only tested. So is the page's marking a thread when it's opened, and the right ones for "Mark all as seen".
- **Mail about new matches.** The threads chosen for a mail are exactly those under the member's New tab that they haven't been told of, in the front page's order. None are chosen if they're disabled or have chosen never. Sending only reports that they've been told if the relay accepted a mail, and that record stays while they have an account. When a mail is sent, its words and address, and that the threads recorded are the ones that it told of, are only tested.
- **The count.** On a thread's page and in a search, the asker is sent exactly the number of other members who have a matching line, whether or not they're disabled. Nobody else is sent a number. A count depends only on the query, the lists and the links, so inviting someone, withdrawing an invitation, disabling, enabling or giving a role never changes one.
- **Privacy.** A member's secrets are their lines, their dismissals, what they've seen and been told of, and their choice of mail about new matches. Apart from the counts of their own queries, nothing that a member or a moderator is sent depends on anyone else's secrets, not even a refusal. Nor is a secret copied to a table that isn't secret. src/privacy.stet proves this for every call but those for joining, signing in or out, passwords, leaving and People. It also leaves out mail, how a page is kept up to date, and how long a call takes. The counts can give a lot away, since an asker who keeps changing their query's label can find any line that's listed, though a count doesn't say whose it is.
- **Dismissals.** A dismissed thread stays dismissed until it gets a new reply or the member leaves. Moving replies to it doesn't bring it back. A thread's number is never used again, so an old dismissal can't hide a new query. That a new reply does bring a thread back is only tested.
- **Leaving and disabling.** An account is only closed, disabled or enabled by leaving, by withdrawing an invitation, or by Disable and Enable. Each of those keeps the forum's record of who has left or is disabled in step with the account, and nothing can change that record to disagree. Someone who leaves keeps no lines, dismissals or suggestions, and nobody who has left or is disabled can add any. Nor do the forum's tables keep, or gain later, what a leaver saw or was told of, or their choice of mail about new matches. Erasing their choice about replies is neither proved nor tested.
- **Who can change what.** Nobody can change another member's research list, dismissals or mail choices, or what they've seen or been told of. The server's first start fills in what members have seen and chosen, and can only do so once. Nobody can post under another's account or edit their words. Only a moderator can link or unlink spellings, move replies, remove another's post, or remove a query that has replies. Only an admin can give out a role, apart from the admin whom the settings add. `State.rules` in src/state.stet has the whole list, and no change skips it.
- **The allowance.** Nobody but a moderator can post more than 20 queries or 100 replies from one account in 24 hours, so long as the server's clock isn't set back. Every post is counted, and removing one doesn't give its place back. Moving a reply uses nobody's allowance. The time that a refusal gives is only tested, and so is counting the posts from before the forum had allowances.
- **Removing all of an author's posts.** Only a moderator can do it, and only to an author who is recorded as disabled or gone. It leaves none of their replies, and only those of their queries that hold someone else's reply. Everyone else's words stay, and so does each query that they replied to. The figures that the moderator is told, finding the author by a reply that they chose, and putting back each thread's time of activity, are only tested.
- **Removing a duplicate.** It's accepted exactly when a moderator gives the number of another query, and the duplicate has the words and label that they confirmed and has had no reply since. Then the duplicate goes, and each of its replies is in the kept query once, with its author, words, time and "edited" mark. The kept query's asker, words, label and marks stay, and so do all other replies and queries, and everyone's allowance and secrets. If it's refused, nothing changes. What the moderator is shown, and that they then confirm the query that they chose, are only tested. So are the kept query's card and place in the lists, and that nobody is mailed.
- **Names.** Nobody can rename someone else, except that a moderator names someone who is still invited. Once someone has joined, nobody else can erase their name while they have an account. After they leave, it's kept as long as the record that they left is, and that this record stays is only tested.
- **Long threads.** No more than a page of a thread's replies is sent at once, and the total and the number of pages are right. That a page holds 20, and that every reply is shown on one of them, in order, are only tested.
- **Saving.** A well-formed query, or a reply to a thread that exists, is accepted and saved unless its author has used up their allowance. A dismissal is saved if it's accepted, and so is adding or removing a line. Adding, changing or removing one line leaves the rest of the list as it was. That a changed line has what was typed is only tested, and so is the tidying of a line or a label before it's saved, which should only trim its surname. That people can do the rest of what they're allowed to is only tested too.

The compiler also checks that only four functions can open a row of a research list, a dismissal or a choice of mail about new matches: one for its owner, the one that counts, and the two that queue and send that mail. It checks too that such a row is only saved by adding or changing a line, dismissing, choosing, or the first start. The tables' keys and index are open to all of the server's code. They show whose each row is, a line's county and code, and the threads that a member has dismissed, seen or been told of, so only the privacy proofs and tests cover those.

## What's checked as it runs
- The prover can't see into the library's accounts. So leaving, withdrawing an invitation, and Disable and Enable each check, on every call, that the account really has been closed, disabled or enabled, and otherwise saves nothing. Inviting checks in the same way that the account is still invited.
- Just before any mail is completed, the server checks again that it isn't to a disabled member. For one about new matches or a reply, it also checks that the member wants it, and that each thread is still new or the reply is as it was. If not, it drops the mail, and writes another if one is still owed.
- A move checks that each of the duplicate's replies has a number that its thread gave out, and that its new number is free, and otherwise saves nothing.
- The proofs about dismissals, and that a new query starts unseen, need saved numbers to be no higher than their counters. Each change is proved to keep that true, and a release checks it when it starts on rows that another has saved. It also checks that every reply has a thread. The other rules are about changes, so older rows aren't checked against them.

## What's only tested
- **The rest of privacy.** Scenes are played twice, with a different secret, and what the others are sent has to be the same. The secrets are a line that's added, changed or removed, a dismissal, seeing a thread, the choice of mail and being mailed, an address, who made a suggestion, and for a visitor, what members have written. The scenes can't try setting a password by a mailed link. Whoever runs the server can read its data. The library also keeps the time and a checksum of each member's saves for a day, even if they leave.
- Generated histories of lines, queries, replies, moves, links, dismissals, seeing, mail choices, disabling, crashes and days of outage, against a model of the brief (src/routes.tests). That includes the order of threads and of their replies, a new reply bringing a thread back, and each member being mailed each new thread once.
- Mail about new matches with a relay that's down, slow or refuses it, and with a crash at 07:00.
- Mail about replies through generated spells of outages, refusals and crashes, the week for which a refused one is tried, and sending those that an earlier release gave up.
- Editing or removing a reply from a screen that's older than a move, and that a reply is only called removed once it can't be read, on generated histories of moves.
- That none of the five kinds of mail goes to a disabled member, even after an outage or with a slow relay.
- What the first start makes of a forum from before that mail (src/upgrade.tests).
- A search's finding a county by the names that matching accepts, against a model.
- Soundex, against the National Archives' examples and a second implementation.
- The screens, what a search finds, mail and accounts, with stale pages, races, lost replies and crashes. Mail is also tried against a model of runs, on generated histories of replies, removals and moves, with and without an outage.
- Generated histories of posts, removals, roles and crashes against the allowance, and generated forums against removing an author's posts.
- A forum of 10,000 queries, moving and reading a thread with 280 MB of replies, marking 4,000 matches as seen, and removing a flood of 5,000 posts, in the built server (test/large_forum.py). That removal is one request, so it's refused whole if the queries that the author replied to come to over about 250 MB, which is 6,000 of the very longest. A move has no such limit, and needs about twice its replies' size in spare memory.

## Finding your way
- src/ is the server. Start with state.stet for the data, rules.stet for how it may change, access.stet for who may see it, and matching.stet. sightings.stet, news.stet and match_mail.stet have what's new and its mail. duplicates.stet moves replies, and moves.stet finds them again. runs.stet says which replies are mailed, and reply_mail.stet sends them. privacy.stet has only proofs.
- share/ is for both sides: lines, Soundex and the gazetteer of counties.
- site/ is the page, which starts in site/src/app.stet.

The page uses Stet's look, data_table, combobox, tabs, menus, dialog, toasts and icons. It leaves out range_slider, since a year is easier to type than to find on a slider of 1,100. On a phone a line is chosen with a plain select and not a combobox, since that would open the keyboard over the cards. Threads are listed as cards and not in a data_table, since each has a paragraph and a drawing.

## Putting it online
Stet's pages are experimental.

For a hosting service, run `stet release --verify --target x86_64-linux-gnu` and then `stet deploy docker`, which adds a Dockerfile and out/backup. Ship everything in out/, and give it these settings. `stet doc DEPLOY BACKUPS` has the rest.
- HOST=0.0.0.0 serves other machines, and PORT is 8080 by default. HOSTS lists the names that people call it by, separated by commas, such as notes.example.com or a router's nas.lan or nas.fritz.box. The server refuses any other, apart from an address or a local name such as localhost.
- STET_BEHIND_PROXY=https says that a proxy in front of it handles TLS. With no proxy, as on a local network, set it to `none`. Passwords and cookies then travel unencrypted.
- DATA is the folder that it saves in, which has to be on a disk that lasts. After the first start, set DATA_THERE=1, so that it won't start empty if that disk is missing. Back it up with `out/backup --from FOLDER --to NEW_FOLDER`, and never with cp.
- ADMIN_EMAIL and ADMIN_PASSWORD add an admin. Use an address that's yours, since its mail can reset the password. If no admin can sign in, a new address adds another.
- SMTP is the mail relay's HOST:PORT, and SMTP_LOGIN is user:password@HOST if it needs a login. MAIL_FROM is the sender's address, and SITE_URL is where a mail's links lead.

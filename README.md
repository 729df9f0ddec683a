# Queries That Wait for Cousins

A family history forum where an old question resurfaces when someone arrives who is researching a similar surname in the same county and years.

Members keep a private list of the lines that they're researching, and post queries that are labeled the same way. Each front page shows the threads that match, however old, and says why. Those that a member hasn't seen are marked as new, and mailed to them daily or weekly. Askers see how many members match, and are mailed when somebody replies. Members suggest spellings that Soundex misses, and moderators link them. When a query has been asked twice, a moderator removes the duplicate, and its replies move to the one that's kept. SPEC.md is the brief, and NOTES.md has the rules.

A count is exact and immediate, and has limits. It may include disabled members, who can't reply. It also shows that somebody has such a line, so an asker may guess who in a small forum, or just after someone joins or leaves.

The historic counties of Britain and Ireland are picked from a list. Elsewhere a member types the county and picks its state or country, so two spellings of a typed county are two places.

## Starting it

    ADMIN_EMAIL=you@example.com ADMIN_PASSWORD=a-long-password stet run --watch

Then open http://127.0.0.1:8081. This needs Node 22.15 or later. Anyone can join, with a mailed code, and `stet run` prints the mail in place of sending it. The two settings are optional, and add the first admin, who makes moderators under People. Any admin can demote or disable any other.

    stet prove --thorough             # proves the claims
    stet test --thorough --scripts    # runs the tests, some of them in Chromium
    stet accept                       # records the saved types, after they change

## What's proved
These are about the server. They take its libraries on trust, including that sign-in finds the right member, and say nothing of a call that panics.

- **Matching.** A line matches a query exactly when their counties are the same, their years overlap, and their surnames share a code or a link. Working out a Soundex code, and telling that two counties or two spellings are the same, are only tested.
- **The front page.** However old a match is, it's on exactly one of the pages that the server offers, and nothing else is on them. That holds for all of a member's lines together and for each alone. A match is under Dismissed exactly when they've dismissed it and it has no later reply, not counting any that were moved to it. It's under New, and its card says so, exactly when it's waiting and they haven't seen it. The cards are in order of each thread's saved time of activity, the totals are exact, and every one of the member's lines is sent with them. Setting that time, and a card's words and reasons, are only tested.
- **Seeing.** Asking, replying, dismissing and marking each leave a thread seen, and no change undoes that while the member has an account. Nobody has seen a query, or been told of it, before it's asked. The New tab is sent just the threads that it counts, and marking those marks no others and changes nothing else. That the page sends them back, and marks a thread when it's opened, is only tested.
- **Mail about new matches.** The threads chosen for a mail are exactly those under the member's New tab that they haven't been told of, in the front page's order, and there are none if they're disabled or have chosen never. A try only reports threads as told if the relay accepted a mail, and once that's recorded it stays while they have an account. When a mail is sent, its words and address, and that the threads recorded are the ones that it told of, are only tested.
- **The count.** On a thread's page and in a search, the asker is sent exactly the number of other members who have a matching line, whether or not they're disabled. Nobody else is sent a number. A count depends only on the query, the lists and the links, and inviting, withdrawing, disabling, enabling or giving a role changes none of those.
- **Privacy.** A member's secrets are their lines, their dismissals, what they've seen and been told of, and their choice of mail about new matches. Whatever secrets the other members have, a member gets the same reply or refusal, as long as the counts of their own queries are the same. That goes for moderators and admins too. src/privacy.stet proves this for each export about the front page, research, threads, replies, removing a duplicate or an author's posts, dismissals, seeing, spellings, search, or a member's own name and mail choices. None of those copies a secret to a table that isn't secret, either. The proofs leave out joining, signing in, passwords, leaving and People, and also mail and how long a reply takes.
- **Dismissals.** A dismissed thread stays dismissed through every change, unless that change gives it a new reply or closes the member's account. So moving replies to it doesn't bring it back. A thread's number is never used again, so an old dismissal can't hide a new query. That a new reply does bring a thread back is only tested.
- **Leaving and disabling.** Only three mutations close, disable or enable an account, and each records that it has. No mutation can make or remove that record unless the account agrees. Someone who leaves keeps no lines, dismissals or suggestions, and nobody who has left or is disabled can add any. Nor is anything kept in the forum's tables, or added later, of what a leaver saw, was told of or chose.
- **Changes.** No mutation can change another member's research list, dismissals or mail choices, or what they've seen or been told of. The first start fills in what members have seen and chosen, and can only do so once. No mutation can post under another's account or edit their words. Only a moderator can link or unlink spellings, move replies, remove another's post, or remove a query that has replies. `State.rules` in src/state.stet has the whole list, and no change skips it. Only an admin can give out a role, apart from the admin whom the settings add.
- **The allowance.** No mutation can add a query or a reply, other than by moving one, without adding its time to its author's, and nothing else changes those times once they're saved. Unless its author is a moderator or an admin, that needs fewer than 20 queries, or 100 replies, in the last 24 hours, so long as the server's clock isn't set back. The time that a refusal gives is only tested, and so is counting the posts that a release from before the allowance saved.
- **Removing all of an author's posts.** It's only accepted from a moderator or an admin, and for an author who is recorded as disabled or gone. It leaves none of their replies, and only those of their queries that hold someone else's. Everyone else's words stay, and so does each query that they replied to. The figures that the moderator is told, and putting back each thread's time of activity, are only tested.
- **Removing a duplicate.** It's accepted exactly when a moderator or an admin gives the number of another query, and the duplicate's words, label and latest reply number are as they were when the moderator was asked. Then the duplicate goes, and each of its replies is in the kept query once, with its author, words, time and "edited" mark. The kept query's asker, words, label and marks stay, and so do all other replies and queries, and everyone's allowance and secrets. If it's refused, nothing changes. What the moderator is told, the order of the replies, the kept query's card and place in the lists, and that nobody is mailed, are only tested.
- **Names.** No mutation can give someone else a name unless a moderator makes it and their account is still invited. Nor can it erase the name of someone else who has joined, unless their account is gone and it leaves no record that they left, as when an invitation is withdrawn.
- **Long threads.** No more of a thread's replies are sent at once than fit on a page, and the total and the number of pages are right. That a page holds 20, and which those are, are only tested.
- **Accepting.** A well-formed query, or a reply to a thread that exists, is accepted by its mutation and saved, unless its author has used up their allowance. A dismissal is saved if it's accepted. So is adding, changing or removing a line, and the rest of that list stays as it was. That people can do the rest of what they're allowed to is only tested.

The compiler also checks that only four functions can open a row of a research list, a dismissal or a choice of mail about new matches: one for its owner, the one that counts, and the two that queue and send that mail. That doesn't cover the tables' keys and index, which show whose each row is, a line's county and code, and the threads that a member has dismissed, seen or been told of. Only the privacy proofs and tests cover those. It checks too that nothing makes such a row to save, apart from adding or changing a line, dismissing, choosing, and the first start.

## What's checked as it runs
- The prover can't see into the library's accounts. So each of those three mutations checks, on every call, that the account really has been closed, disabled or enabled, and otherwise saves nothing. Inviting checks in the same way that the account is still invited.
- Just before a mail about new matches is completed, the server checks again that the member wants it and that each thread is still new. If not, it drops the mail and writes another.
- A move checks that each of the duplicate's replies has a number that its thread gave out, and that its new number is free, and otherwise saves nothing.
- The proofs about dismissals, and that a new query starts unseen, need saved numbers to be no higher than their counters. Each change is proved to keep that true, and a release checks it when it starts on rows that another has saved. It also checks that every reply has a thread. The other rules are about changes, so older rows aren't checked against them.

## What's only tested
- **The rest of privacy.** Scenes are played twice, with a different secret, and what the others are sent has to be the same. The secrets are a line that's added, changed or removed, a dismissal, seeing a thread, the choice of mail and being mailed, an address, who made a suggestion, and for a visitor, what members have written. The scenes can't try setting a password by a mailed link. Whoever runs the server can read its data. The library also keeps the time and a checksum of each member's saves for a day, even if they leave.
- Generated histories of lines, queries, replies, moves, links, dismissals, seeing, mail choices, disabling, crashes and days of outage, against a model of the brief (src/routes.tests). That includes the order of threads and of their replies, a new reply bringing a thread back, and each member being mailed each new thread once.
- Mail about new matches with a relay that's down, slow or refuses it, and with a crash at 07:00.
- What the first start makes of a forum from before that mail (src/upgrade.tests).
- Soundex, against the National Archives' examples and a second implementation.
- The screens, what a search finds, mail and accounts, with stale pages, races, lost replies and crashes. Mail is also tried on generated histories of replies and removals, with and without an outage, and on replies that are moved before it goes.
- Generated histories of posts, removals, roles and crashes against the allowance, and generated forums against removing an author's posts.
- A forum of 10,000 queries, moving and reading a thread with 280 MB of replies, marking 4,000 matches as seen, and removing a flood of 5,000 posts, in the built server (test/large_forum.py). That removal is one request, so it's refused whole if the queries that the author replied to come to over about 250 MB, which is 6,000 of the very longest. A move has no such limit, and needs about twice its replies' size in spare memory.

## Finding your way
- src/ is the server. Start with state.stet for the data, rules.stet for how it may change, access.stet for who may see it, and matching.stet. sightings.stet, news.stet and match_mail.stet have what's new and its mail, and duplicates.stet moves replies. privacy.stet has only proofs.
- share/ is for both sides: lines, Soundex and the gazetteer of counties.
- site/ is the page, which starts in site/src/app.stet.

The page uses Stet's look, data_table, combobox, tabs, menus, dialog, toasts and icons. It leaves out range_slider, since a year is easier to type than to find on a slider of 1,100. On a phone a line is chosen with a plain select and not a combobox, since that would open the keyboard over the cards. Threads are listed as cards and not in a data_table, since each has a paragraph and a drawing.

## Putting it online
Stet's pages are experimental.

For a hosting service, run `stet release --verify --target x86_64-linux-gnu` and then `stet deploy docker`, which adds a Dockerfile and out/backup. Ship everything in out/, and give it these settings. `stet doc DEPLOY BACKUPS` has the rest.
- HOST=0.0.0.0 serves other machines, and PORT is 8080 by default. HOSTS lists the names that people call it by, separated by commas, such as notes.example.com or a router's nas.lan or nas.fritz.box. The server refuses any other, apart from an address or a local name such as localhost.
- STET_BEHIND_PROXY=https says that a proxy in front of it handles TLS. With no proxy, as on a local network, set it to `none`. Passwords and cookies then travel unencrypted.
- DATA is the folder that it saves in, which has to be on a disk that lasts. After the first start, set DATA_THERE=1, so that it won't start empty if that disk is missing. Back it up with `out/backup --from FOLDER --to NEW_FOLDER`, and never with cp.
- ADMIN_EMAIL and ADMIN_PASSWORD add an admin. Use an address that's yours, since its mail can reset the password. If no admin can sign in, a new address adds another.
- SMTP is the mail relay's HOST:PORT, and SMTP_LOGIN is user:password@HOST if it needs a login. MAIL_FROM is the sender's address, and SITE_URL is where a mail's links lead.

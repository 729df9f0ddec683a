# Queries That Wait for Cousins

This is a family history forum where an old question resurfaces when someone arrives who is researching a similar surname in the same county and years.

Members keep a private list of the lines that they're researching, each with a surname, a county and a span of years. They post queries that are labeled the same way. Each member's front page shows the threads that match, however old, and says why. Those that the member hasn't seen are marked as new, and are mailed to them daily or weekly. Askers see how many members match, and are mailed when somebody replies. Moderators link spellings that Soundex misses, and when a query has been asked twice, they remove the duplicate and move its replies to the one that's kept.

SPEC.md is the brief, and NOTES.md has the rules.

## Trying it
You need Stet, and Node 22.15 or later. Start the server in this folder:

    ADMIN_EMAIL=you@example.com ADMIN_PASSWORD=a-long-password stet run --watch

The two settings are optional. They add the first admin, who makes moderators under People. This command prints each mail in the terminal, in place of sending it.

1. Open http://127.0.0.1:8081 and press **Create an account**. Enter `ann@example.com`, the name `Ann` and the password `a-long-password`, and press **Join**.
2. The terminal prints a mail with a code. Enter that code, and press **Join** again.
3. Go to **Queries**, and press **Ask a query**. Enter the surname `Smyth`, the county `Kent, England`, and the years `1820` and `1860`. Give it the title `Who was Hannah?` and a few words, and press **Post query**. Its page says "0 members match your query".
4. Press **Sign out**, and join in the same way as `bo@example.com`, with the name `Bo`.
5. Bo's front page asks who he's looking for. Enter `Smith`, `Kent, England`, `1800` and `1850`, and press **Add line**.

Ann's query is now on Bo's front page, marked as new, with the reason:

> Smyth sounds like your Smith, since both are S530. You share the years 1820–1850.

## Limits
**Privacy**
- A count is exact and immediate, so an asker may guess whose line it is in a small forum, or just after someone joins or leaves. An asker who keeps changing a query's label can find any line that's listed, though not whose it is. A count may include disabled members, who can't reply.
- Whoever runs the server can read its data. Stet's library also keeps the time and a checksum of each member's saves for a day, even if they leave.

**Counties**
- The historic counties of Britain and Ireland are picked from a list. Elsewhere a member types the county and picks its state or country. So "Bayern" and "Bavaria" are two places, and moderators can't link them.
- A county that's typed without its state may be filled in as a British or Irish one, as "Ross" becomes "Ross and Cromarty, Scotland". Others, such as "York, PA", aren't filled in, and have to be picked.

**Mail**
- An outage of the mail relay only delays a mail about a reply, and an answer of "try later" is retried for ever. If the relay refuses the mail, as for a full mailbox, it's tried again once a day for a week, and then dropped.
- Of one member's replies in a row, only the first is mailed, so a correction that follows it isn't.
- Nobody is mailed more than ten of the replies that one member writes in one thread in a day, but a restart begins that count again. Mail that was held up may arrive together and in any order, and doesn't say when it was written.

**The front page**
- A dismissal can't be undone, though the thread can still be read under Dismissed. Its notice doesn't name the query, and on a phone a second tap can dismiss the next card too.
- An old address that narrows the front page to a line that has since been removed says that nothing is waiting, even if other lines have matches.

**Duplicates**
- A duplicate's asker isn't told of the move, and isn't mailed later replies unless one of the moved replies is theirs. The duplicate's page doesn't say where its replies went.
- If a member has dismissed the kept query, a move takes the duplicate's replies out of their Waiting tab.

**Accounts**
- Someone who leaves and joins again has a new allowance of posts at once, even with the same address. A moderator can't disable someone who has left, and has to clear each account's posts separately.
- Someone who has been invited can't join by a code, even after the invitation has expired, which People doesn't show. A moderator has to invite them again, or withdraw the invitation.

**Size**
- Removing all of an author's posts is refused whole if the queries that they replied to come to over about 250 MB, which is 6,000 of the very longest. A move has no such limit, and needs about twice its replies' size in spare memory.
- A list of 200 overlapping lines takes about 10 seconds against 10,000 queries about that one family, and is refused for want of memory against 30,000. So is My research, which is the only place to remove a line.

## What's proved and what's tested

    stet prove --thorough             # proves the claims
    stet test --thorough --scripts    # runs the tests, some of them in Chromium

The proofs are about the server, and not the page. They take Stet's libraries on trust, including sign-in, and say nothing of a call that panics or runs out of memory. Here "a moderator" includes an admin.

### Proved
- **Matching.** A line matches a query exactly when their counties are the same, their years overlap, and their surnames share a code or a link. Working out a code, and telling that two counties or two spellings are the same, are only tested.
- **The front page.** However old a match is, it's on exactly one of the front page's numbered pages, and nothing else is on them. The totals are exact. A match is under Dismissed exactly when the member has dismissed it and it has had no reply since, not counting moved ones. It's under New exactly when it's waiting and doesn't count as seen.
- **Dismissals.** A dismissed thread stays dismissed until it gets a new reply or the member leaves, and an old dismissal never hides a new query. That a reply does bring a thread back is only tested.
- **The count.** An asker is sent exactly the number of other members who have a matching line, and nobody else is sent a number.
- **Privacy.** Apart from the counts of their own queries, nothing that a member or a moderator is sent depends on another's lines or dismissals, what they've seen or been told of, or their choice of mail about new matches. This leaves out joining, signing in or out, passwords, leaving, People, mail, how a page is kept up to date, and how long a call takes.
- **Who can change what.** Nobody can change another member's list, dismissals or words, or post under their account. Only a moderator can link spellings, move replies or remove another's post. Only an admin gives out a role, apart from the admin whom the settings add. `State.rules` in src/state.stet has the whole list, and no change skips it.
- **Posting.** A well-formed query, or a reply to a thread that exists, is saved unless its author has used up their allowance. Nobody but a moderator can post more than 20 queries or 100 replies from one account in 24 hours, so long as the server's clock isn't set back. Tidying a label before it's saved, and counting posts from before the forum had allowances, are only tested.
- **Removing posts.** When a duplicate is removed, each of its replies is in the kept query once, as it was. Removing all of an author's posts leaves none of their replies, and takes none of anyone else's words.
- **Leaving.** Someone who leaves keeps no lines, dismissals or suggestions.
- **Mail about new matches.** The threads chosen for a mail are exactly those under the member's New tab that they haven't been told of, or none if they're disabled or have chosen never. Sending it is only tested.

The compiler also keeps the opening of a private row, and the code in a password link, to the functions that src/main.stet lists. That doesn't cover the tables' keys, which show whose each row is, a line's county and code, and what each member has dismissed, seen or been told of.

### Checked as it runs
- Leaving, inviting, withdrawing, disabling and enabling each check on every call that the account really is as it should be, and a move checks its replies' numbers. Otherwise nothing is saved.
- Just before any mail is completed, the server checks again that it isn't to a disabled member. For one about new matches or a reply, it also checks that it's still wanted and up to date.
- When a release starts on another's data, it checks that no number is higher than its counter, which the proofs rely on, and that every reply has a thread. Older rows aren't checked against the other rules.

### Only tested
The screens, searching, Soundex, joining and signing in, all mail about replies, and opening an earlier release's data are only tested. So are the order of a thread's replies, the times that put threads in order, and when a thread counts as seen.

The tests compare generated histories with slow models, and try races, crashes, and a relay that's down, slow or refusing. For privacy they play a scene twice with different secrets, and compare what everyone else is sent, though they can't try setting a password by a mailed link. test/large_forum.py runs the built server with 10,000 queries.

## Finding your way
- src/ is the server. Start with state.stet for the data, rules.stet for how it may change, access.stet for who may see it, and matching.stet. mailing.stet introduces the three kinds of mail, old_data.stet has what's done for earlier releases' data, and privacy.stet has only proofs.
- share/ is for both sides, and has lines, Soundex and the gazetteer of counties.
- site/ is the page, which starts in site/src/app.stet.

The page uses Stet's look, data_table, combobox, tabs, menus, dialog, toasts and icons. It leaves out range_slider, since a year is easier to type than to find on a slider of 1,100. On a phone a line is chosen with a plain select and not a combobox, since that would open the keyboard over the cards. Threads are listed as cards and not in a data_table, since each has a paragraph and a drawing.

## Putting it online
Stet's pages are experimental.

For a hosting service, run `stet release --verify --target x86_64-linux-gnu` and then `stet deploy docker`, which adds a Dockerfile and out/backup. Ship everything in out/, and give it these settings. `stet doc DEPLOY BACKUPS` has the rest.
- HOST=0.0.0.0 serves other machines, and PORT is 8080 by default. HOSTS lists the names that people call it by, separated by commas, such as notes.example.com or a router's nas.lan or nas.fritz.box. The server refuses any other, apart from an address or a local name such as localhost.
- STET_BEHIND_PROXY=https says that a proxy in front of it handles TLS. With no proxy, as on a local network, set it to `none`. Passwords and cookies then travel unencrypted.
- DATA is the folder that it saves in, which has to be on a disk that lasts. After the first start, set DATA_THERE=1, so that it won't start empty if that disk is missing. Back it up with `out/backup --from FOLDER --to NEW_FOLDER`, and never with cp.
- ADMIN_EMAIL and ADMIN_PASSWORD add an admin. Use an address that's yours, since its mail can reset the password. Any admin can demote or disable any other. If no admin can sign in, a new address adds another.
- SMTP is the mail relay's HOST:PORT, and SMTP_LOGIN is user:password@HOST if it needs a login. MAIL_FROM is the sender's address, and SITE_URL is where a mail's links lead.

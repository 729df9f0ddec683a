# Queries That Wait for Cousins

A family history forum where an old question resurfaces when someone arrives who is researching a similar surname in the same county and years.

Members keep a private list of the lines that they're researching, and post queries that are labeled the same way. Each front page shows the threads that match, however old, and says why. Askers see how many members match, and are mailed when somebody replies. Members suggest spellings that Soundex misses, and moderators link them. SPEC.md is the brief, and NOTES.md has the rules and the open questions.

## Starting it

    ADMIN_EMAIL=you@example.com ADMIN_PASSWORD=a-long-password stet run --watch

Then open http://127.0.0.1:8081. This needs Node 22.15 or later. Anyone can join, with a mailed code, and `stet run` prints the mail in place of sending it. The two settings are optional, and add the first admin, who makes moderators under People. Any admin can demote or disable any other.

    stet prove --thorough             # proves the claims
    stet test --thorough --scripts    # runs the tests, some of them in Chromium
    stet accept                       # records the saved types, after they change

## What's proved
These take the store's library on trust, and are about calls that return.

- **Matching.** A line matches a query exactly when their counties are the same, their years overlap, and their surnames share a code or a link. Working out a Soundex code, and telling that two counties or two spellings are the same, are only tested.
- **The front page.** Every match that the server sends fits one of that member's lines. It's under Dismissed exactly when they've dismissed it and it has no later reply. Whenever the server gives the list for all their lines as a single page, no match is missing from it. Longer lists, narrowing to one line, the order and the totals are only tested.
- **The count.** The members who are counted for a query are exactly those with a matching line, apart from the asker and anyone recorded as a former member. The function that counts them answers only the asker. That the screens get their figure from it, and that leaving or being disabled is recorded, are only tested.
- **Changes.** No mutation can change another member's research list or dismissals, undo a dismissal (unless its member is leaving), post under another's account or edit their words. Only a moderator can link or unlink spellings, remove another's post, or remove a query that has replies. `State.rules` in src/state.stet has the whole list. That people can do what they're allowed to is only tested.

The compiler also checks that only two functions can open a row of a research list or a dismissal: one for its owner, and the one that counts.

## What's only tested
- **Privacy.** Scenes are played twice, with and without a line or a dismissal, and what the others are sent has to be the same. The count does tell an asker that somebody matches, which is the first question in NOTES.md. Whoever runs the server can read its data.
- Soundex, against the National Archives' examples and a second implementation.
- The screens, search, mail and accounts, with stale pages, races, lost replies and crashes.
- A forum of 10,000 queries, in the built server (test/large_forum.py).

Nothing limits how often a member posts, so a moderator has to disable one who floods the forum, and remove their posts one by one.

## Finding your way
- src/ is the server. Start with state.stet for the data, rules.stet for how it may change, access.stet for who may see it, and matching.stet.
- share/ is for both sides: lines, Soundex and the gazetteer of counties.
- site/ is the page, which starts in site/src/app.stet.

The page uses Stet's look, data_table, combobox, tabs, menus, dialog, toasts and icons. It leaves out range_slider, since a year is easier to type than to find on a slider of 1,100. Threads are listed as cards and not in a data_table, since each has a paragraph and a drawing.

## Putting it online
Stet's pages are experimental.

For a hosting service, run `stet release --verify --target x86_64-linux-gnu` and then `stet deploy docker`, which adds a Dockerfile and out/backup. Ship everything in out/, and give it these settings. `stet doc DEPLOY BACKUPS` has the rest.
- HOST=0.0.0.0 serves other machines, and PORT is 8080 by default. HOSTS lists the names that people call it by, separated by commas, such as notes.example.com or a router's nas.lan or nas.fritz.box. The server refuses any other, apart from an address or a local name such as localhost.
- STET_BEHIND_PROXY=https says that a proxy in front of it handles TLS. With no proxy, as on a local network, set it to `none`. Passwords and cookies then travel unencrypted.
- DATA is the folder that it saves in, which has to be on a disk that lasts. After the first start, set DATA_THERE=1, so that it won't start empty if that disk is missing. Back it up with `out/backup --from FOLDER --to NEW_FOLDER`, and never with cp.
- ADMIN_EMAIL and ADMIN_PASSWORD add an admin. Use an address that's yours, since its mail can reset the password. If no admin can sign in, a new address adds another.
- SMTP is the mail relay's HOST:PORT, and SMTP_LOGIN is user:password@HOST if it needs a login. MAIL_FROM is the sender's address, and SITE_URL is where a mail's links lead.

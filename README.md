# Class Novel Bookmark

A reading log for a book that a class shares.

- **Students** join with a code and log the pages they've read, in any order. They see the book as a strip with its gaps, and the pages a day that will finish it on time. The teacher's questions open as they reach them.
- **Teachers** pin questions to pages, and choose how many students to wait for. They see how far discussion can go, who would hear spoilers, and everyone's reading and answers, which they can reply to. A book and its questions can be copied for another class.
- **Admins** say who is a teacher, and can teach too. Any admin can demote or disable another.

NOTES.md has the rules, and the questions that the brief leaves open.

## Starting it
It needs Stet, and Node 22.15 or later.

    ADMIN_EMAIL=you@example.com ADMIN_PASSWORD='choose a long one' stet run --watch

Open http://127.0.0.1:8081, sign in as that admin, and start a class. To be a student, create an account in a private window. Its code is printed in the terminal in place of being mailed. The server also starts with no settings, but then there's nobody to appoint a teacher.

    stet prove --thorough
    stet test --thorough --scripts    # also needs Chromium and Python 3

The server is in src/, where state.stet and rules.stet say what may be saved, and access.stet says who may see it. The page is in site/. Both use the arithmetic in share/.

## What's proved
For every change that the server can save (src/rules.stet):
- Only a teacher starts a class. Only they change it, its questions or its replies, or remove a student and let them back.
- Only a student in the class writes in their own log. A new entry is within the book, and an old one keeps its pages until the class is deleted.
- Only a student in the class writes their own answer, and only once they've logged every page up to the question's. It's deleted only with its question or its class.
- No question is pinned past the end of the book, and no book is shortened past a question.

For what a student is sent (src/access.stet, src/secrecy.stet):
- The two queries behind a student's screen for a book give the same reply whatever a locked question says, and whatever is in anyone else's log, answers or replies.
- The function that hands a student a question's text does so exactly when every page up to its own is logged.

For the arithmetic (share/):
- Each page counts once, and a bookmark is the last page before the first unlogged one.
- Given the bookmarks, a page is safe exactly when the chosen number of students have reached it. If that's all of them, the safe page is past nobody's bookmark.
- Given the pages and days that are left, the daily pace is the least that finishes on time.

## What's only tested
- That no other query or mutation gives away a locked question or a classmate's work, and that classes are kept apart. The compiler does check that only six functions in access.stet, and the rules, can open a saved question, log, answer or reply.
- Everything on the page, including the strip, the gaps, the chart and the count of days, and that the right logs and numbers are passed to the proved arithmetic.
- Accounts, roles and class codes.
- Screens that are out of date, people acting at once, lost replies, crashes and restarts.

## Stet's parts
The page uses the starter's look, data_table, dialog, menus, tabs, toasts, tooltips, relative_time, avatar and icons. It leaves out range_slider for logging pages, since one exact page among hundreds is easier to type than to drag to. There's no part for charts, so the strip and the class's chart are plain markup.

## Putting it online
Stet's pages are experimental, and `stet doc KNOWN.pages` lists their known bugs.

For a hosting service, run `stet release --verify --target x86_64-linux-gnu` and then `stet deploy docker`, which adds a Dockerfile and out/backup. Ship everything in out/, and give it these settings. `stet doc DEPLOY BACKUPS` has the rest.
- HOST=0.0.0.0 serves other machines, and PORT is 8080 by default. HOSTS lists the names that people call it by, separated by commas, such as notes.example.com or a router's nas.lan or nas.fritz.box. The server refuses any other, apart from an address or a local name such as localhost.
- STET_BEHIND_PROXY=https says that a proxy in front of it handles TLS. With no proxy, as on a local network, set it to `none`. Passwords and cookies then travel unencrypted.
- DATA is the folder that it saves in, which has to be on a disk that lasts. After the first start, set DATA_THERE=1, so that it won't start empty if that disk is missing. Back it up with `out/backup --from FOLDER --to NEW_FOLDER`, and never with cp.
- ADMIN_EMAIL and ADMIN_PASSWORD add an admin. Use an address that's yours, since its mail can reset the password. If no admin can sign in, a new address adds another.
- SMTP is the mail relay's HOST:PORT, and SMTP_LOGIN is user:password@HOST if it needs a login. MAIL_FROM is the sender's address, and SITE_URL is where a mail's links lead.

# Class Novel Bookmark

This is a reading log for a class that shares a book. It tells the teacher how far a discussion can go without spoilers.

The teacher pins questions to pages. Students log the pages that they've read, in any order, and a question opens once they've logged every page up to it. Each student sees their gaps, and the pages a day that will keep them on time. The teacher sees the *safe page*, which is the furthest that a chosen number of students have reached with no gaps.

A teacher can also reply to answers, set checkpoints and days off, call a snow day, give a student extra days, and copy a class. An admin says who is a teacher, can demote or disable another admin, and can teach too. NOTES.md has the exact rules.

## Try it
You need Stet, and Node 22.15 or later. Start the server from this folder:

    ADMIN_EMAIL=you@example.com ADMIN_PASSWORD='choose a long one' stet run

1. **Start a class.** Open http://127.0.0.1:8080 and sign in with that address and password. Press *Start a class*, enter `Period 3`, `The Great Gatsby`, `200` pages and a date next month, and press *Start the class*. The screen shows the class's code.
2. **Pin a question.** Under *Questions*, enter page `30` and `Is Nick honest?`, and press *Pin it*. Then go back to *Discussion*, and leave it open.
3. **Join as a student.** Open the same address in a private window, and press *Create an account*. Enter `ann@example.com`, `Ann` and a long password, and press *Join*. The server prints the email in its terminal, so enter the code from there and press *Join* again. Then enter the class's code, and press *Join class*.
4. **Log pages with a gap.** As Ann, log pages `1` to `20`, and then `26` to `40`. Her question is still locked, and says "5 pages to log before it opens". The teacher's Discussion says "Through page 20".
5. **Fill the gap.** Press *pages 21–25*, and then *Log pages*. Ann can now read and answer "Is Nick honest?", and Discussion moves to "Through page 40".

Ctrl-C stops the server. It keeps what you entered in data/, so delete that folder to start over.

## Limits
- The code is enough to join, so a second account can join until the code is changed. Someone could use one to peek at the questions, or to come back after being removed.
- A snow day has to be less than 365 days before the class's due date, which catches most mistyped years. One that's accepted can't be undone, except by putting each date back by hand.
- A snow day goes by the class's dates, so a student with an extension may lose that reading day and get none back. The teacher can lengthen the extension to make up for it.
- A student can take a classmate's name, or an invisible one. Their record, which Students opens, has the address that tells who they are.
- Students aren't told if their teacher has been disabled, and can still join and answer. An admin can't open or delete that class.
- A disabled student holds the safe page back until they're removed, and the teacher isn't shown that they're disabled.
- Whatever is deleted or replaced can stay in the data folder's files for a day, and in any backup.
- A signed-in person's calls aren't limited, so one person can keep the server busy or fill its disk.
- Very long logs slow the Students screen.

## What's proved
The proofs cover what the server saves and sends, and the arithmetic behind the figures. They don't rule out a crash, and they trust Stet to store the data and to say who is signed in. "Saved" means in the app's own tables, and not in Stet's accounts, mail or log.

- **Questions open on time.** A student is sent a question's text exactly when they've logged every page up to its own, and can't answer it sooner.
- **Secrets are kept.** A locked question's wording, and a classmate's log, extension, answers and replies, make no difference to what a student is sent for a book, or is told when they join, log pages or answer. That goes for their home screen too, unless they also teach. A request that's meant for a class's teacher is refused to anyone else, as if there were no such class.
- **Only the right person changes anything in a class.** Only its teacher changes its book, schedule, extensions, questions and replies, or removes a student. Nobody is put in a class by someone else, and a log or an answer is written only by its own student.
- **Work isn't lost or changed by accident.** Each change to a class saves what was asked for, and alters nothing else. An entry in a log keeps its pages and its time, and an answer is only deleted with its question or its class. A deleted class leaves no rows behind.
- **A student's fair work is accepted.** However full their log is, each page of a valid range ends up in an entry that counts or can be restored. An answer to an open question is saved unless their screen is out of date.
- **The figures are right.** Each page counts once, and the bookmark, the gaps and the pages behind follow from the log. The daily pace is the fewest pages that add up to enough for every checkpoint still to come, by the student's own dates. On the teacher's home screen, a page is safe exactly when enough students have reached it.
- **The schedule stays in order.** Checkpoints run forward, and they and the days off keep to their limits. A snow day is accepted exactly when NOTES.md allows it. It moves no date earlier, and adds to nobody's pages behind.
- **Each save sets or clears an answer's marks as it should.** Those say that the question was reworded after the answer, and that the answer has changed since the teacher's reply. Setting the second assumes that a reply isn't for a later answer than the saved one, which answering and replying each keep true.

The rules for what may be saved are also checked on every change, which is refused if it breaks one. That only an admin sets someone else's name is checked in that way, and isn't proved.

## What's only tested
- **The screens are only tested.** That covers what they draw, their words and their order, which date they take for today, and what they pass to the proved arithmetic. So it includes the safe page on Discussion, which the page works out as the slider moves, and who is listed there.
- **Some of what's sent is only tested.** For a teacher's screens in a class, that's the book, the schedule, the number to wait for, students' names, the lists of questions and answers, and the log on a student's record. For a student, it's their list of entries.
- **Whole histories are only tested,** since a proof covers one save. Tests play generated work against a plain model, to see that the marks stay right and that a teacher's fair changes are accepted. They also read at the pace, day by day, to see that it meets every checkpoint.
- **Accounts and roles are only tested.** So are drawing and matching a class's code, giving a new question its own id, and copying every question of a class. Tests look for secrets that leak through an account's routes, through starting a class, or to someone who teaches another class. Nothing checks whether the time that a request takes gives one away.
- **Mishaps are only tested.** Those are unsaved typing, slow connections, lost replies, people acting at once, crashes and restarts, and opening older data.

## Working on it
The server is in src/, the page is in site/, and the arithmetic is in share/. AGENTS.md says where to start. These two commands prove the claims and run the tests, which also need Chromium and Python 3 on the PATH:

    stet prove --thorough
    stet test --thorough --scripts

The page uses the starter's look, and Stet's data_table, dialog, menus, toasts, tooltips, relative_time, avatar and icons. It leaves out range_slider for logging pages, since one exact page among hundreds is easier to type than to drag to. It leaves out tabs for a class's sections, which are links, since a screen that's left by a tab loses its unsaved typing. There's no part for charts, so the strip, its pins and the class's chart are plain markup. Checkpoints and breaks are short lines in one fixed order, so they're lists and not data tables.

## Putting it online
Stet's pages are experimental, and `stet doc KNOWN.pages` lists their known bugs.

For a hosting service, run `stet release --verify --target x86_64-linux-gnu` and then `stet deploy docker`, which adds a Dockerfile and out/backup. Ship everything in out/, and give it these settings. `stet doc DEPLOY BACKUPS` has the rest.
- HOST=0.0.0.0 serves other machines, and PORT is 8080 by default. HOSTS lists the names that people call it by, separated by commas, such as notes.example.com or a router's nas.lan or nas.fritz.box. The server refuses any other, apart from an address or a local name such as localhost.
- STET_BEHIND_PROXY=https says that a proxy in front of it handles TLS. With no proxy, as on a local network, set it to `none`. Passwords and cookies then travel unencrypted.
- DATA is the folder that it saves in, which has to be on a disk that lasts. After the first start, set DATA_THERE=1, so that it won't start empty if that disk is missing. Back it up with `out/backup --from FOLDER --to NEW_FOLDER`, and never with cp.
- ADMIN_EMAIL and ADMIN_PASSWORD add an admin. Use an address that's yours, since its mail can reset the password. If no admin can sign in, a new address adds another. The server starts without them, but then there's nobody to appoint a teacher.
- SMTP is the mail relay's HOST:PORT, and SMTP_LOGIN is user:password@HOST if it needs a login. MAIL_FROM is the sender's address, and SITE_URL is where a mail's links lead.

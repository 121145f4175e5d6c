# Class Novel Bookmark

A reading log for a book that a class shares.

- **Students** join with a code and log the pages they've read, in any order. They see the book as a strip with its gaps, the pages a day that will meet each checkpoint, and any pages that they're behind. The teacher's questions open as they reach them.
- **Teachers** pin questions to pages, set checkpoints and days off, call snow days, give extensions, and choose how many students to wait for. They see how far discussion can go, who would hear spoilers, who is behind, and everyone's reading and answers, which they can reply to. A book, its schedule and its questions can be copied for another class.
- **Admins** say who is a teacher, and can teach too. Any admin can demote or disable another.

NOTES.md has the rules.

## Limits
- The code is enough to join, so a second account can join until the code is changed. Someone could use one to peek at the questions, or to come back after being removed.
- A snow day has to be less than 365 days before the class's due date, which catches most mistyped years. One that's accepted can't be undone, except by putting each date back by hand.
- A snow day goes by the class's dates, so a student with an extension may lose that reading day and get none back. The teacher can lengthen the extension to make up for it.
- A student can take a classmate's name, or an invisible one. Their record, which Students opens, has the address that tells who they are.
- Students aren't told if their teacher has been disabled, and can still join and answer. An admin can't open or delete that class.
- A disabled student holds the safe page back until they're removed, and the teacher isn't shown that they're disabled.
- Whatever is deleted or replaced can stay in the data folder's files for a day, and in any backup.
- A signed-in person's calls aren't limited, so one person can keep the server busy or fill its disk.
- Very long logs slow the Students screen.

## Starting it
It needs Stet, and Node 22.15 or later.

    ADMIN_EMAIL=you@example.com ADMIN_PASSWORD='choose a long one' stet run --watch

Open http://127.0.0.1:8081, sign in as that admin, and start a class. To be a student, create an account in a private window. Its code is printed in the terminal in place of being mailed. The server also starts with no settings, but then there's nobody to appoint a teacher.

    stet prove --thorough
    stet test --thorough --scripts    # also needs Chromium on the PATH, and Python 3

The server is in src/, where state.stet, rules.stet and invariants.stet say what may be saved, and access.stet says who may see it. The page is in site/. Both use the arithmetic in share/.

## What's proved
The proofs cover what the server saves and sends, and the arithmetic behind the figures. What a screen draws from those is only tested. They don't rule out a crash, and they trust Stet to store the data and to say who is signed in.

"Saved" means in the app's own tables, and not in Stet's accounts, mail or log.

For every change that the server can save (src/rules.stet):
- Only a teacher starts a class. Only that teacher changes it, its schedule, its extensions, its questions or its replies, or removes a student and lets them back.
- A class is only started, or its book changed, with a due date from 2000 to 2099.
- Nobody is put in a class by someone else, or joins one that they teach. The address that they joined with stays until the class is deleted.
- A log is written only by its own student, while they're in the class. A new entry is within the book, and has the time that it was saved. An old one keeps its pages and its time until the class is deleted.
- An answer is written only by its own student, while they're in the class and have logged every page up to the question's. It's deleted only with its question or its class.
- No question is pinned past the end of the book, and no book is shortened past a question.

For the saved data as a whole (src/invariants.stet):
- Every question has both a page and a text, every answer has its question, and every reply has its answer.
- Each log, extension, answer and reply is stored as private to the student that it's for.
- A class has up to 100 checkpoints. They run forward in both page and date, and each is before the book's last page and its due date.
- It has up to six weekdays off, and up to 50 breaks, none of which ends before it begins. The dates of checkpoints and breaks are from 2000 to 2099.
- A deleted class leaves no saved rows behind.

For what's accepted (the claims on each mutation):
- A student's range is added to their log exactly when they're in the class, it runs forward within the book, and either the log has under 500 entries or the range has a page that's in none of them. They can cross out or restore any entry, which changes no other.
- However full their log is, each page of a valid range that they send ends up in an entry, which counts or can be restored.
- An answer to an open question, or a teacher's reply to an answer, is accepted if it isn't from a screen that's out of date. It's saved as it was written, and replaces no other.
- A teacher's new question is saved as it was written, if the book has its page.
- A teacher's new checkpoint or break is accepted exactly when it keeps to the rules above. An extension of 1 to 60 days, or taking one back, is accepted exactly when the student has joined the class and the teacher's screen isn't out of date.
- A teacher's snow day is accepted exactly when it's a reading day from 2000 to 2099 that's no later than the due date and less than 365 days before it, the class has under 50 breaks, and the moved dates would all differ and be no later than 2099. So it's refused while a break covers that day, and never pushes the dates twice.
- Editing a question counts as a rewording exactly when its text changes. Changing an answer clears its "reworded" mark, and saving the same words doesn't.
- Saving a reply clears "Changed since your reply", even with the same words, and is refused unless it's for the answer as it now stands. Changing an answer that has a reply sets that mark, and saving the same answer leaves it alone. None of that goes by the clock. Setting the mark assumes that the reply isn't for a later version than its answer has, which replying and answering are each proved to keep true.
- Joining a class takes a code that matches its current one. What counts as a match, and that a right code is accepted, are only tested.

For what a change leaves alone (the claims on each mutation, in the words of src/differences.stet):
- Changing a class's book, its code or the number to wait for, removing a student or letting them back, and changing one's own name each save what was asked for, and alter nothing else. Starting a class adds just that class.
- Adding, changing or deleting a checkpoint, changing the days off and setting an extension each save what was asked for, and alter nothing else.
- A snow day adds a break for that day, and moves the due date and each checkpoint from that day on to its next reading day. It returns the new due date, and alters nothing else. One that's refused alters nothing at all. Deleting a break moves no date.
- Pinning or editing a question, logging, crossing out, answering and replying each save what was sent in its own place, and nothing anywhere else. So none copies a secret to where someone else could see it. Joining touches only that student's seat.
- Copying a class adds just a class and its questions, each with the page and the text of one in the original. The copy has the same days off and no extensions, and each checkpoint is moved by as many days as the due date.
- Deleting a question or a class removes it and what belongs to it, and alters nothing else.

For what a student is sent (src/answers.stet, src/reading.stet, src/shelf.stet):
- They get each of their books and no other, with its saved length, date and schedule, their own extension, the ranges that they've logged and not crossed out, and the page of every question.
- They get a question's text exactly when they've logged every page up to its own. It's the saved text, and comes with their saved answer and the reply. The answer has the "reworded" mark exactly when it was saved for an earlier wording.

For what's kept from a student (src/secrecy.stet, src/teachers_only.stet):
- The secrets are a locked question's text, whether it was reworded, and anyone else's log, extension, answers and replies.
- No secret makes any difference to what they're sent for a book, or to what they're told when they join, log pages, cross out an entry or answer.
- The same goes for their home screen, unless they also teach a class.
- Every request that's meant for a class's teacher is refused to anyone else, in the same words as if there were no such class.
- The compiler checks that no other route can open a saved question, log, extension, answer or reply (src/main.stet).

For the figures (share/, src/roster.stet, src/shelf.stet, site/src/progress.stet):
- Each page counts once, and a bookmark is the last page before the first unlogged one. A student has started exactly when some page of the book counts.
- The strip's stretches cover the book once, in order, and mark each page truly as read, reread, a gap or still to come. The gaps are exactly the unlogged pages that have a logged one later in the book. The first gap, which Discussion names, is the whole of the earliest one.
- An extension moves each checkpoint and the due date by just that many days, up to the end of the year 9999, and moves no day off.
- A snow day moves no date earlier, and adds to no student's pages behind on any day, whatever their log and their extension (src/snow_days.stet). It can still raise the daily pace of a student with an extension, who may lose that reading day and get none back.
- The reading days between two dates are exactly those, counting both, that are neither a weekday off nor in a break.
- The daily pace is the fewest pages per reading day that add up to enough for every checkpoint still to come, by the student's own dates. It names the first checkpoint that one fewer a day would miss. If a checkpoint still to come has unlogged pages and no reading day left, the first such checkpoint is given in place of a pace.
- A checkpoint is reached exactly when every page up to it is logged, and otherwise missed exactly when its date has passed. A student is behind by their unlogged pages up to the last one that has passed.
- A book is finished exactly when every page is logged, and otherwise overdue exactly when the student's own due date has passed.
- The teacher's list of students has everyone in the class, once, and nobody else. Each comes with their saved extension, the pages and the bookmark that their log gives, the time of its last entry, and how many entries are crossed out.
- On the teacher's home screen, a page is safe exactly when the chosen number of those students have reached it. If no number was chosen, or the class is smaller than that, everyone has to have reached it. That screen is also sent the number as it was saved.

## What's checked as it runs
- The rules for changes and for the saved data are also checked on every change, which isn't saved if it breaks one. Those for the saved data are checked on all the rows when a release first starts on older data, and it doesn't start if one fails.
- Only an admin sets someone else's name. That's checked on every change, and isn't proved.

## What's only tested
- What the page draws, which date it takes for today, and what it passes to the proved arithmetic. That includes the safe page on a class's Discussion screen, which the page works out as the slider moves, where the strip's stretches fall, that no pin or flag on it covers another, and that the chart shows every bar in a class of up to 240. Those are tested in Chromium.
- That a teacher's screens for a class are sent its saved book, schedule and number to wait for, the right name for each student, and the right log on one student's record. So the paces, pages behind and safe page on those screens come from proved arithmetic on inputs that are partly only tested.
- That the slider saves only where it's let go, and doesn't hold up the page on a slow connection (src/slider.tests, test/slow_connection.py).
- That a name leaves the words around it in order, whatever characters it has (test/names.py).
- That each screen uses the right student's extension, the order of the Students table, and Discussion's next checkpoint, its count and the order of those who are behind.
- That reading the lowest unlogged pages at the pace, day by day, meets every checkpoint. share/pace.tests plays that on generated schedules, and the proof covers the totals.
- Who is listed under "Waiting on" and "Would hear spoilers", and that those lists and the chart's tooltips name the first gap.
- Which field a refusal is shown at, and its words.
- That a screen says "all" only when discussion waits for everyone, and shows each answer's marks.
- That what someone is sent as a teacher of one class says nothing of another, and that the routes for accounts and for starting a class give nothing away by a count or a refusal. Nothing checks how long a reply takes.
- That the routes for accounts copy no secret.
- That a rewording marks every existing answer, and that "Changed since your reply" stays right. The proofs cover each edit, answer and reply, but not a whole history of them. That the reply form sends the answer that the teacher was shown is only tested too.
- How a teacher's lists of questions and answers are put together, and a student's list of entries.
- That a teacher's changes are accepted, apart from pinning, replying, extensions, snow days and new checkpoints and breaks, that a new question gets an id of its own, and that a copy has every question. Starting or copying a class and changing its code each draw a code first, and the proofs begin after that. src/model.tests plays several of a teacher's changes in generated orders, along with students' work, against a plain model.
- That older data opens, with no schedule, its answers unmarked and a mistyped due year that can be corrected (test/older_data.py).
- Accounts and roles.
- Unsaved typing, screens that are out of date, people acting at once, lost replies, crashes and restarts. That includes a snow day being saved whole or not at all when the server crashes.

## Stet's parts
The page uses the starter's look, data_table, dialog, menus, toasts, tooltips, relative_time, avatar and icons. It leaves out range_slider for logging pages, since one exact page among hundreds is easier to type than to drag to. It leaves out tabs for a class's sections, which are links, since a screen that's left by a tab loses its unsaved typing. There's no part for charts, so the strip, its pins and the class's chart are plain markup. Checkpoints and breaks are short lines in one fixed order, so they're lists and not data tables.

## Putting it online
Stet's pages are experimental, and `stet doc KNOWN.pages` lists their known bugs.

For a hosting service, run `stet release --verify --target x86_64-linux-gnu` and then `stet deploy docker`, which adds a Dockerfile and out/backup. Ship everything in out/, and give it these settings. `stet doc DEPLOY BACKUPS` has the rest.
- HOST=0.0.0.0 serves other machines, and PORT is 8080 by default. HOSTS lists the names that people call it by, separated by commas, such as notes.example.com or a router's nas.lan or nas.fritz.box. The server refuses any other, apart from an address or a local name such as localhost.
- STET_BEHIND_PROXY=https says that a proxy in front of it handles TLS. With no proxy, as on a local network, set it to `none`. Passwords and cookies then travel unencrypted.
- DATA is the folder that it saves in, which has to be on a disk that lasts. After the first start, set DATA_THERE=1, so that it won't start empty if that disk is missing. Back it up with `out/backup --from FOLDER --to NEW_FOLDER`, and never with cp.
- ADMIN_EMAIL and ADMIN_PASSWORD add an admin. Use an address that's yours, since its mail can reset the password. If no admin can sign in, a new address adds another.
- SMTP is the mail relay's HOST:PORT, and SMTP_LOGIN is user:password@HOST if it needs a login. MAIL_FROM is the sender's address, and SITE_URL is where a mail's links lead.

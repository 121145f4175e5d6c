# Reviews

## 2027-01-08, at 1376aa4 (after snow days)

**No bug found.**

### What I tried
- **The figures.** I made 100 random classes on the built server, with checkpoints, days off, snow days, extensions and logs, and read their screens in Chromium. The dates, bookmarks, paces, pages behind and safe pages agreed with a separate model. I also tried three time zones.
- **The server.** Strangers, a removed student, made-up ids and dates, the longest texts in emoji and control characters, and an invited teacher who signs up instead. Eight callers sent the same snow days at once while the server was killed. After a restart, each accepted day had one break and had moved the due date once.
- **The page.** Double presses, lost replies, a snow day while a checkpoint or Settings was being edited, changes behind an open Delete dialog, a question that locks while it's being answered, signing out on a shared computer, the slider as a class shrinks and grows, 51 students, and long text on a phone.
- **The largest input.** With 5,000 pages, 200 questions, 100 checkpoints, 50 breaks and three students, one with a 5,499-entry log, no screen that I opened took over 1.3 s.

### For the owner to decide
None of these breaks a written rule, but each could hurt someone. The first three start from the ticket's class: March 2027, weekends off, page 80 by March 5, page 140 by March 12, due March 19, and Ann has logged 1–20.

1. **A snow day can cost a student with an extension a reading day, and give none back.** Give Ann 3 extra days, so that page 80 is due March 8, and call a snow day for March 8. Her date stays, she's told "No reading day is left to reach page 80", and on March 9 she's 60 pages behind. Or move that checkpoint to March 4, give her 1 extra day, and call March 3. Her date moves from Friday to Saturday, and her pace rises from 12 pages a day to 15. Should a snow day go by each student's own dates?
2. **A snow day in the wrong year is accepted, and can't be undone.** Entering March 2, 2026 moves every date, with no confirmation. Each has to be put back by hand. Deleting a snow day's break and calling that day again moves the dates a second time. Should the form ask first, or refuse a day that's long past?
3. **A checkpoint on a day off can block a snow day.** Add page 150 by Sunday, March 14. A snow day for March 3 is then refused, since pages 140 and 150 would both be due on Monday. This is the open question in NOTES.md.
4. **A second account gets round both a removal and the locks.** A removed student signed up with another address, joined with the same code, logged the whole book in one entry and read its last question. README.md lists this. Should removing a student offer to change the code?
5. **A student can take a classmate's name, or an invisible one,** such as the single character U+200E. Discussion then shows an empty link, and only the student's record, which Students still opens, has the address that tells who it is.
6. **Deleting a question doesn't stop for an answer that was rewritten since the teacher looked,** and the new text is lost with it. NOTES.md says so.
7. **A deleted class isn't erased from the disk at once.** A student's answer was still readable in the data folder after its class was deleted and the server restarted. Stet's store can keep removed rows for a day. Is that soon enough for students' writing?

## 2027-01-08, at f3e5308 (a second look, where the first didn't go)

**Three bugs, of which the last two are small.** Each was seen in Chromium, on the built server.

### Bugs
1. **On a slow connection, dragging Discussion's slider holds up the page, and can leave a number saved that the teacher only dragged past.**
   - *Input.* A class of 30 has a 200-page book, and its students have logged 1–6, 1–12, and so on up to 1–180. Discussion waits for everyone, so the safe page is 6. Add latency with Chromium's network throttling. Drag the slider down to 1 and back to its end without letting go, which takes 2.4 s.
   - *Right answer.* Within a second or two, the class is waiting for everyone and the links work. NOTES.md says that the slider's end means everyone, and the screen already says "Wait for all 30 students".
   - *What it did.* Saving went on long after the drag. With no added latency, Students opened in 0.3 s.

     | Latency | Drag | Then | Result |
     |-|-|-|-|
     | 600 ms | Down and back, twice | Press Students | It opened after 67 s, with no notice meanwhile |
     | 150 ms | Down and back, twice | Press Students | It opened after 14 s |
     | 600 ms | Down only | Press Students | It opened after 17 s |
     | 600 ms | Down and back | Sign out | The page was blank for 30 s. The class was left waiting for 27, with page 24 safe |
     | 150 ms | Down and back | Reload 2 s later, and agree to leave | It was left waiting for 2, with page 174 safe |
     | 150 ms | Down and back | Lose the network 1.5 s later, for 36 s | It was left waiting for 5, with page 156 safe |

     In the last three, a notice says that a change wasn't saved or that the server can't be reached. But the class is left with neither its old number nor the chosen one, and page 174 would spoil the book for 28 students.
2. **One student's name can turn their classmates' names backward on a question's screen.**
   - *Input.* A student signs up as "Aaron" followed by the invisible character U+202E. They join a class with Maria Lopez and Noel Smith, and the teacher opens a question that none of them has reached.
   - *Right answer.* "Not there yet" reads "Aaron, Maria Lopez, Noel Smith", since a student's name shouldn't alter anyone else's.
   - *What it did.* It showed "AaronhtimS leoN ,zepoL airaM ,". The teacher can't change a student's name.
3. **Discussion's chart loses its bars in a class of more than 120.**
   - *Input.* 240 students, such as a whole grade, join one class and each log 50 pages or more. Nothing limits a class's size. The screen isn't a high-density one.
   - *Right answer.* The chart shows how far they've read, as its caption "One bar for each student" says.
   - *What it did.* It was blank but for one bar and the safe page's line. By the bars' measured heights, 91 of 150 get a row of pixels, and 31 of 210. The safe page and the lists were still shown.

### What I tried
- **Accounts.** Inviting an address that's taken, inviting twice, withdrawing an invitation and then signing up, odd addresses, and two admins demoting each other at once. A session that ends during an answer, after which the same student or a classmate signs in. A call from another site.
- **Mail.** 150 sign-ups at once through a relay that refused, deferred or hung on four others, and a kill while the relay was down. Every good address got its code.
- **The data folder.** Each file that holds data cut short, altered or removed, the folder reached through a link, and a second server on it. The server either refused to start or still had all 50 entries of a log.
- **Forms.** Unsaved typing across two classes, Back and reloads, and while the question, the student or the class is removed. Typing before the script has come, two checkpoint editors at once, page numbers such as "1,200" and "１４０", an answer that's too long, and lost replies to starting and copying a class. Nothing was saved twice or in the wrong place.
- **Whole classes.** 35 and 240 students all logging while the teacher watches. With 35 students, 5,000 pages, 200 questions and about 500 entries each, Students took 1.6 s. While one student sent 48 requests at a time, a classmate's saves took under 50 ms.

### For the owner to decide
These are in addition to the seven above.

8. **Students can go on working for a teacher who has left.** After the teacher was disabled, a new student joined by the code, logged pages and saved an answer, with no hint that nobody would read it. An admin can't open that class or delete it. NOTES.md says that nobody takes over. Should its students be told, or an admin be able to close it?
9. **A disabled student holds discussion back, and the teacher can't see why.** One who was disabled at page 5 kept the safe page at 5. Neither "Waiting on" nor their record says that they can't sign in. NOTES.md says that they count until they're removed. Should they be marked?
10. **"Changed since your reply" stays if the teacher reads the new answer and saves the same reply.** They have to reword the reply or take it back. Until they do, they can't tell a further change from the one that they've read. Should saving clear it?

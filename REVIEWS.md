# Reviews

## 2027-01-08, at 1376aa4 (after snow days)

**No bug found.**

### What I tried
- **The figures.** I made 100 random classes on the built server, with checkpoints, days off, snow days, extensions and logs, and read their screens in Chromium. The dates, bookmarks, paces, pages behind and safe pages agreed with a separate model. I also tried three time zones.
- **The server.** Strangers, a removed student, made-up ids and dates, the longest texts in emoji and control characters, and an invited teacher who signs up instead. Eight callers sent the same snow days at once while the server was killed. After a restart, each accepted day had one break and had moved the due date once.
- **The page.** Double presses, lost replies, a snow day while a checkpoint or Settings was being edited, changes behind an open Delete dialog, a question that locks while it's being answered, signing out on a shared computer, the slider as a class shrinks and grows, 51 students, and long text on a phone.
- **The largest input.** With 5,000 pages, 200 questions, 100 checkpoints, 50 breaks and three students, one with a 5,499-entry log, no screen that I opened took over 1.3 s.

### For the owner to decide
None of these breaks a written rule, but each could hurt someone. The first three start from the ticket's class: March 2027, weekends off, page 80 by March 5, page 140 by March 12, due March 19, and Ann has logged 1–20.

1. **A snow day can cost a student with an extension a reading day, and give none back.** Give Ann 3 extra days, so that page 80 is due March 8, and call a snow day for March 8. Her date stays, she's told "No reading day is left to reach page 80", and on March 9 she's 60 pages behind. Or move that checkpoint to March 4, give her 1 extra day, and call March 3. Her date moves from Friday to Saturday, and her pace rises from 12 pages a day to 15. Should a snow day go by each student's own dates?
2. **A snow day in the wrong year is accepted, and can't be undone.** Entering March 2, 2026 moves every date, with no confirmation. Each has to be put back by hand. Deleting a snow day's break and calling that day again moves the dates a second time. Should the form ask first, or refuse a day that's long past?
3. **A checkpoint on a day off can block a snow day.** Add page 150 by Sunday, March 14. A snow day for March 3 is then refused, since pages 140 and 150 would both be due on Monday. This is the open question in NOTES.md.
4. **A second account gets round both a removal and the locks.** A removed student signed up with another address, joined with the same code, logged the whole book in one entry and read its last question. README.md lists this. Should removing a student offer to change the code?
5. **A student can take a classmate's name, or an invisible one,** such as the single character U+200E. Discussion then shows an empty link, and only the student's record, which Students still opens, has the address that tells who it is.
6. **Deleting a question doesn't stop for an answer that was rewritten since the teacher looked,** and the new text is lost with it. NOTES.md says so.
7. **A deleted class isn't erased from the disk at once.** A student's answer was still readable in the data folder after its class was deleted and the server restarted. Stet's store can keep removed rows for a day. Is that soon enough for students' writing?

# Notes

## Open questions
None.

## Rules that always hold
Who may see and do what:
- A visitor can only sign in, reset a password, or create an account, which starts as a student's.
- A student joins a class with its code. They see its book and schedule, their own extension, their own log, the page of each question, the questions that they've opened, their own answers and the teacher's replies to those.
- Nobody is put in a class by someone else, or is a student in a class that they teach.
- A teacher starts classes. In their own, and in no other, they change the book and its schedule, call snow days, give extensions, pin questions, read every log and answer, reply, and remove students.
- A teacher's change alters only what they asked for.
- A class has one teacher. If they leave, nobody takes over, and its students carry on without them.
- An admin says who is a teacher, and can teach too. Being an admin opens nobody else's class.

Reading:
- A page counts once, however many logged ranges include it.
- Only a student writes in their own log, and only while they're in the class.
- An entry has the time that it was logged. Its pages and its time never change.
- Nobody logs a page that the book doesn't have.
- However full their log is, a student in the class can still get every page counted.

The schedule:
- Reading the daily pages that are shown, lowest unlogged first, on each reading day meets every checkpoint that's still to come, and one fewer a day wouldn't. The book's last page and its due date are always the final checkpoint.
- The teacher's checkpoints run forward in both page and date, and each is before the book's last page and its due date.
- A snow day is saved whole or not at all, and the same day never pushes the dates twice while its break stands.
- A snow day that's 365 days or more before the class's due date changes nothing.
- A snow day moves no date earlier, so it never puts a student further behind.
- A student learns nothing of a classmate's extension.
- The schedule never affects which questions open, or the safe page.

Questions and answers:
- A question opens for a student only when they've logged every page from 1 through its own.
- A student sees nothing of the wording of a question that's locked for them, not even the mark that it was reworded.
- A student never sees a classmate's answers, the replies to them, or their log.
- Only a student writes their own answer, and only while that question is open for them.
- An answer is only ever deleted along with its question or its class.
- "Changed since your reply" shows exactly when the answer has changed since the teacher last saved their reply.
- Every question has a text, and is on a page that the book has.
- Every answer is to a question, and every reply is to an answer. Nothing outlasts its class.

Discussion:
- The safe page is the furthest one that at least the chosen number of students have reached with no gaps.
- When a screen says that discussion waits for all students, it also waits for anyone who joins next.
- However slow or broken the connection, a drag of the slider leaves the class waiting for either the number that it had or the one where the teacher let go.
- Students don't see the safe page, since in a small class it tells how far a classmate has read.

## Other rules
- A class reads one book, of up to 5,000 pages, numbered from 1. For the next book, the teacher starts another class.
- A log is on its student's honor, and nothing checks that they read the pages. An entry can be crossed out but never erased, so the teacher can see a peek.
- "Last logged" is the time of a student's newest entry, crossed out or not. Their row also says how many entries are crossed out, if any.
- A student has started once they have any page of the book read, even if it isn't the first.
- A class has up to 100 checkpoints, each a page and a date. Settings refuses a length or a due date that isn't after all of them, and changing the due date moves none.
- A class has up to six weekdays off, and up to 50 breaks, which may overlap or repeat. A break is corrected by deleting it and adding another. Every other day is a reading day. Logging stays open on a day off, and a checkpoint may fall on one.
- The dates of checkpoints and breaks are from 2000 to 2099, and may have passed. Whatever breaks a rule of the schedule is refused at its field with the reason, and what was typed stays.
- A snow day is a reading day, no later than the class's due date, and may have passed. It becomes an ordinary break of one day. The due date, and every checkpoint dated that day or later, each move to the first reading day after their present date. Earlier checkpoints stay, no page changes, and extensions keep their number of days, counted from the new dates.
- The teacher is told the new due date. Deleting a snow day's break moves nothing back, as the form says, and that day can then be called again.
- A snow day is refused if it's already off, if it's after the due date, if the class has 50 breaks, if it or a moved date would be outside 2000 to 2099, or if two dates would move to the same day. If none of those applies and it's 365 days or more before the due date, whatever today is, it's refused and the teacher is asked to check the year.
- An extension is 1 to 60 calendar days, and can be changed or taken back. It moves every checkpoint and the due date for that student, wherever their progress is shown, but no day off. It's kept while they're removed. It can take a date past 2099, but not past the calendar's end in 9999.
- Copying a class moves its checkpoints by as many days as the due date moved, and is refused if one would leave the years 2000 to 2099. Days off are copied unmoved, and extensions aren't copied.
- A checkpoint is still to come through its own date, on the viewer's device. It's reached once every page up to it is logged, however late, and otherwise missed once it has passed.
- For each checkpoint still to come, the unlogged pages up to it are divided by the reading days from today through its date, and rounded up. The pace is the largest, and names its checkpoint, the earliest on a tie. Skipped pages count as still to read.
- If a checkpoint still to come has unlogged pages and no reading day left, those pages show as due by its date in place of a pace. The earliest such checkpoint is shown.
- A student is behind by their unlogged pages up to the latest checkpoint that has passed.
- After a student's own due date, the pages that are left show as overdue. Students and Discussion count those as behind, even in a class with no schedule, and the student's own figures give them just once, as overdue. Logging and answering stay open.
- On Students, "Pace needed" sorts those who have finished first, then by pages a day, then those with pages due and no reading day, and then those who are overdue.
- Discussion gives the next checkpoint by the class's own dates, and how many of those in the class have reached it with no gaps. It lists who is behind by each student's own dates, most pages first and then by name.
- "Waiting on", "Would hear spoilers" and the tooltip on a student's bar name the first gap of anyone who has one.
- Discussion's chart shows a bar for every student. The bars get thinner as the class grows, and past 80 students the chart gets taller instead.
- When everyone has the same bookmark, "Waiting on" lists just those who have a gap, and is hidden if nobody has one.
- No question's pin or checkpoint's flag on a strip covers another. Those that are too close are stacked.
- Starting, copying or changing a class takes a due date from 2000 to 2099, even one that has passed. Any other is refused at its field, and what was typed stays. A class that's already saved with another year works as usual, but its Settings can't be saved until the date is corrected.
- Discussion waits for everyone until the teacher chooses a smaller number. Moving the slider to its end means everyone again, even in a drag that began there.
- Discussion follows the slider as it moves, and saves when the mouse, finger or key is let go. A touch that's interrupted or turns into a scroll saves nothing. Of the choices made while a save is on its way, only the last is sent. If it can't be saved, the slider goes back and the teacher is told.
- A chosen number stays a number. While it's as large as the class or larger, even an empty class, Discussion and the home screen give that number and never say "all" or "your one student", and Discussion has a button to wait for everyone. The safe page then goes by all of those who are in the class.
- A teacher can shorten the book, but not past a question. Logged pages beyond the new end stop counting.
- A question locks again if a crossed-out entry leaves a gap before it, or if the teacher moves it further on. The answer is kept. The teacher still sees it, and the student does when the question reopens.
- A student can change an answer while its question is open. Each change marks it "Changed since your reply" if it has one, even a change back to earlier words. Saving the same answer marks nothing.
- Saving a reply clears that mark, even with the same words. If the answer has changed since the form was opened, the save is refused once, and the teacher is told and shown the new answer.
- Changing a question's text keeps its answers, and marks each "The question was reworded after this answer", for the teacher and for that student. Only moving it marks nothing.
- That mark goes when the student next changes the answer. It stays if they save the same words, if the teacher replies, or if the old wording is put back, since no earlier version of a question or an answer is kept. Answers that were saved before there were marks start unmarked.
- A removed student can't see the class or rejoin by its code, and doesn't count toward discussion. Their work is kept, and the teacher can read it or let them back. A student can't leave by themselves, and one whose account is disabled counts until they're removed.
- The code is enough to join. The teacher doesn't approve anyone, and wrong guesses aren't limited.
- Only a code's letters and digits count, in either case. Teachers and admins have no field for one, and join a class by its link.
- Changing a class's code stops the old one from working. Those who have joined stay.
- Deleting a class stops only if its count of students, questions or answers has changed since the teacher looked. Deleting a question stops if its count of answers has, or if the question itself was edited. Neither stops for a rewritten answer or newly logged pages.
- Anyone can change their own name. A teacher also sees the email address of each of their students.
- A name reads in its own direction, and never changes how the names and words around it read. It's saved as it was typed, and shown without any characters that force a direction. The same goes for a class's name and a book's author, where other words follow them.
- A teacher who is made a student can't open their classes until they're a teacher again.
- A log is full at 500 entries, counting those that are crossed out. It then takes only a range with a page that none of its entries has, crossed out or not. Any other is refused, saying that only new pages fit now and that a crossed-out entry can be restored.
- A question has at most 2,000 characters, and an answer or a reply 10,000.
- Signing out erases anything that was typed on that device and not saved.

# Notes

## Rules that always hold
Who may see and do what:
- A visitor can only sign in, reset a password, or create an account, which starts as a student's.
- A student joins a class with its code. Nobody is put in a class by someone else, or is a student in one that they teach.
- A student sees the book and its schedule, the page of each question, the questions that they've opened, and their own extension, log, answers and the replies to those. They learn nothing of a classmate's. Nor do they see the safe page, since in a small class it tells how far a classmate has read.
- Only a teacher starts a class, and they are its one teacher. Only they change its book and its schedule, call snow days, give extensions, pin questions, read every log and answer, reply, and remove students. If they leave, nobody takes over.
- A teacher's change alters only what they asked for.
- Only an admin says who is a teacher. Being an admin opens nobody else's class.

Reading:
- A page counts once, however many logged ranges include it.
- Only a student writes in their own log, only while they're in the class, and only pages that the book has.
- An entry has the time that it was logged. Its pages and its time never change.
- However full their log is, a student in the class can still get every page counted.

The schedule:
- The book's last page and its due date are always the final checkpoint. The teacher's checkpoints come before both, and run forward in both page and date.
- Reading the daily pages that are shown, lowest unlogged first, on each reading day meets every checkpoint that's still to come, and one fewer a day wouldn't.
- A snow day is saved whole or not at all, and changes nothing if it's 365 days or more before the due date, whatever today is. It moves no date earlier, so it never puts a student further behind. The same day never pushes the dates twice while its break stands.
- The schedule never affects which questions open, or the safe page.

Questions and answers:
- A question opens for a student only when they've logged every page from 1 through its own. Until then they see nothing of its wording, not even that it was reworded.
- Only a student writes their own answer, and only while that question is open for them.
- An answer is only ever deleted along with its question or its class.
- "Changed since your reply" shows exactly when the answer has changed since the teacher last saved their reply.
- Every question has a text, and is on a page that the book has. Every answer is to a question, and every reply is to an answer. Nothing outlasts its class.

Discussion:
- The safe page is the furthest one that at least the chosen number of students have reached with no gaps.
- When a screen says that discussion waits for all students, it also waits for anyone who joins next.
- However slow or broken the connection, a drag of the slider leaves the class waiting for either the number that it had or the one where the teacher let go.

## Other rules
Classes:
- A class reads one book, of up to 5,000 pages, numbered from 1. Its teacher can shorten the book, but not past a question, and logged pages beyond the new end stop counting.
- Only a code's letters and digits count, in either case, and wrong guesses aren't limited. Teachers and admins have no field for one, and join by the class's link. Changing the code stops the old one from working, and those who have joined stay.
- A student can't leave by themselves. One who is removed can't see the class or rejoin by its code, and doesn't count toward discussion. Their work and their extension are kept, and the teacher can read their work or let them back.
- A copy of a class has its book, its questions and its days off, but no students or extensions. Its checkpoints move by as many days as the due date did.
- Deleting a class stops only if its count of students, questions or answers has changed since the teacher looked. Deleting a question stops only if its count of answers has, or if the question itself was edited.

People:
- Anyone can change their own name. A teacher also sees the email address that each of their students joined with.
- A name is saved as it was typed, and shown in its own direction, without any characters that force one. It never changes how the words around it read, and nor does a class's name or a book's author.
- A teacher who is made a student can't open their classes until they're a teacher again.
- Signing out erases anything that was typed on that device and not saved.

Logs:
- A log is on its student's honor. An entry can be crossed out but never erased, so the teacher can see a peek.
- A log is full at 500 entries, counting those that are crossed out. It then takes only a range with a page that none of them has. Any other is refused, saying that only new pages fit now and that a crossed-out entry can be restored.
- "Last logged" is the time of a student's newest entry, crossed out or not. Their row also says how many entries are crossed out, if any.
- A student has started once they have any page of the book read, even if it isn't the first.

Questions and answers:
- A question has at most 2,000 characters, and an answer or a reply 10,000.
- A question locks again if a crossed-out entry leaves a gap before it, or if the teacher moves it further on. The teacher still sees the answer, and the student does when it reopens.
- A student can change an answer while its question is open. No earlier version of an answer or a question is kept, so going back to earlier words is a change too. Saving an answer or a question with the same words isn't, and nor is moving a question.
- An answer can have two marks. Changing its question's text marks it "The question was reworded after this answer", for the teacher and that student, until the student next changes it. Changing an answer that has a reply marks it "Changed since your reply", until the teacher next saves the reply, even with the same words. A rewording from before there were marks leaves none.
- If an answer has changed since its reply form was opened, the save is refused once, and the teacher is told and shown the new answer.

The schedule:
- A teacher's dates are from 2000 to 2099, and may have passed. That includes those that a copy or a snow day moves. A class that's already saved with another due year can't save its Settings until that's corrected.
- Whatever breaks a rule about a date or the schedule is refused at its field with the reason, and what was typed stays.
- A class has up to 100 checkpoints. Settings refuses a length or a due date that isn't after all of them, and changing the due date moves none.
- A class has up to six weekdays off, and up to 50 breaks, which may overlap or repeat. A break is corrected by deleting it and adding another. Every other day is a reading day. Pages can be logged on a day off, and a checkpoint may fall on one.
- A snow day becomes an ordinary break of one day. The due date, and every checkpoint dated that day or later, each move to their next reading day, and the teacher is told the new due date. Deleting its break moves nothing back, as the form says, and that day can then be called again.
- A snow day is refused if it's already off, if it's after the due date, if the class has 50 breaks, if it or a moved date would be outside those years, or if two dates would move to the same day. Failing those, one that's 365 days or more before the due date is refused, and the teacher is asked to check the year.
- An extension is 1 to 60 calendar days, and can be changed or taken back. It's added to the class's present checkpoints and due date, wherever that student's progress is shown, but moves no day off. It can take a date past 2099, but not past the calendar's end in 9999.

A student's pace:
- A checkpoint is still to come through its own date, on the viewer's device. It's reached once every page up to it is logged, however late, and otherwise missed once it has passed.
- For each checkpoint still to come, the unlogged pages up to it are divided by the reading days from today through its date, and rounded up. The pace is the largest, and names its checkpoint, the earliest on a tie. If any has unlogged pages and no reading day left, the earliest one's pages show as due by its date in place of a pace.
- A student is behind by their unlogged pages up to the latest checkpoint that has passed. After their own due date, their figures give those pages just once, as overdue, while Students and Discussion count them as behind. They can still log and answer.
- On Students, "Pace needed" sorts those who have finished first, then by pages a day, then those with pages due and no reading day, and then those who are overdue.
- No question's pin or checkpoint's flag on a strip covers another. Those that are too close are stacked.

Discussion:
- It waits for everyone until the teacher chooses a smaller number, which stays a number even if the class shrinks to it or below. The safe page then goes by all who are left, Discussion and the home screen give that number and never say "all" or "your one student", and a button waits for everyone again. So does moving the slider to its end, even in a drag that began there.
- It follows the slider as it moves, and saves when the mouse, finger or key is let go. A touch that's interrupted or turns into a scroll saves nothing. Of the choices made while a save is on its way, only the last is sent. If that can't be saved, the slider goes back and the teacher is told.
- It gives the next checkpoint by the class's own dates, and how many students have reached it with no gaps. It lists who is behind by each student's own dates, most pages first and then by name.
- "Waiting on", "Would hear spoilers" and the tooltip on a student's bar name the first gap of anyone who has one. When everyone has the same bookmark, "Waiting on" lists just those who have a gap, and is hidden if nobody has one.
- Its chart has a bar for every student. The bars get thinner as the class grows, and past 80 students the chart gets taller instead.

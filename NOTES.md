# Notes

## Open questions
- **Should anything check that a student really read what they log?** Today the log is on their honor. Someone can log the whole book to peek at the questions, so an entry can be crossed out but never erased, and the teacher sees it either way.
- **Should a question stay open once it has been opened?** Today it locks again if a crossed-out entry leaves a gap before it, or if the teacher moves it further on. The answer is kept. The teacher still sees it, and the student does when the question reopens.
- **Should students see how far discussion can go?** Today only the teacher does, since in a small class it tells how far a classmate has read.
- **Who takes over when a teacher leaves?** Today nobody. A class has one teacher, and its students carry on without them.

## Rules that always hold
Who may see and do what:
- A visitor can only sign in, or create an account, which starts as a student's.
- A student joins a class with its code. They see its book, their own log, the page of each question, the questions that they've opened, their own answers and the teacher's replies to those.
- A teacher starts classes. In their own, and in no other, they change the book, pin questions, read every log and answer, reply, and remove students.
- An admin says who is a teacher, and can teach too. Being an admin opens nobody else's class.

Reading:
- A page counts once, however many logged ranges include it.
- Only a student writes in their own log, and only while they're in the class.
- Nobody logs a page that the book doesn't have.
- Reading the daily pages that are shown finishes the book on time, and one fewer a day wouldn't.

Questions and answers:
- A question opens for a student only when they've logged every page from 1 through its own.
- A student never sees the text of a question that's locked for them.
- A student never sees a classmate's answers, the replies to them, or their log.
- Only a student writes their own answer, and only while that question is open for them.
- An answer is only ever deleted along with its question or its class.
- Every question is on a page that the book has.

Discussion:
- The safe page is the furthest one that at least the chosen number of students have reached with no gaps.

## Other rules
- A class reads one book, of up to 5,000 pages, numbered from 1. For the next book, the teacher starts another class.

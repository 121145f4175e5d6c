// A student's screen for one book.
import ../../src/reading
import ./cover { BookHeader }
import ./layout { Shell }

view ReadingScreen(class_id: Text) at "/read/{class_id}" in Shell {
  live mine = await Server.reading.mine(class_id)

  <title>{@mine.assignment.title}</title>
  <BookHeader assignment={@mine.assignment} teacher_name={@mine.teacher_name}/>
}

// What scenes in several files read from the screens, and do on them.
import test_tabs { BrowserTab, css, role }
import server/scenarios { TestClient, wait }
import ./classroom { Classroom }

// Reads some texts and closes the tab, so that days can pass quickly.
pub fn glance(tab: BrowserTab, selector: Str) -> List<Text> {
  texts = tab.texts(css(selector))
  tab.close()
  texts
}

// What the teacher's home screen says of the class.
pub fn teacher_card(room: Classroom) -> List<Text> {
  room.teacher.open_tab("/").texts(css(".standing > *"))
}

// What a student's home screen says of their book.
pub fn student_card(student: TestClient) -> List<Text> {
  glance(student.open_tab("/"), ".standing p, .standing .badge")
}

// What a student's book says of their pace, which their teacher has to be shown too.
pub fn pace(room: Classroom, student: TestClient, name: Str) -> List<Text> {
  own = glance(room.student_tab(student), ".pace > *")
  expect glance(room.teacher_tab("/students/{room.student_id(name)}"), ".pace > *") == own
  own
}

// A student's list of checkpoints, which their teacher has to be shown too.
pub fn goals(room: Classroom, student: TestClient, name: Str) -> List<Text> {
  own = glance(room.student_tab(student), ".goals li")
  expect glance(room.teacher_tab("/students/{room.student_id(name)}"), ".goals li") == own
  own
}

pub fn log_by_form(tab: BrowserTab, first: Str, last: Str) {
  tab.type("From page", first)
  tab.type("To page", last)
  tab.click("Log pages")
}

// How far Discussion says that it can go.
pub fn safe_pages(tab: BrowserTab) -> Text { tab.texts(css(".safe-page")).join("") }

// The tooltips on Discussion's chart. An open one keeps its words, so the pointer comes to each bar
// from elsewhere.
pub fn bar_tips(tab: BrowserTab) -> List<Text> {
  List.filled_by(tab.count(css(".lane")), i => {
    tab.hover(css(".safe-page"))
    wait(1s)
    tab.hover(css(".lane:nth-child({i + 1})"))
    wait(1s)
    tab.texts(role(:tooltip)).join("")
  })
}

// A column of the Students table, counting from 1.
pub fn column(tab: BrowserTab, number: Int) -> List<Text> {
  tab.texts(css("tbody tr:has(.row-link) > :nth-child({number})"))
}

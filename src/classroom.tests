// The class that most scenes begin with.
import test_tabs { BrowserTab }
import time
import server/scenarios { TestClient }
import ../share/book { Assignment, ClassName, PageNumber }
import ./account { joined }
import ./classes
import ./people { invited }

// Scenes start on March 1, so this leaves ten days to read.
pub fn gatsby(class_name: ClassName = "Period 3", length: PageNumber = 200) -> Assignment {
  due = time.Date { year: 2027, month: 3, day: 10 }
  Assignment { class_name, title: "The Great Gatsby", author: "F. Scott Fitzgerald", length, due }
}

pub data Classroom { id: Text, teacher: TestClient }

// A class that's reading 200 pages, and has no students or questions yet.
pub fn Classroom.new(teacher_name: Str = "Tess") -> Classroom {
  (teacher, _) = invited(teacher_name, :teacher)
  Classroom { id: teacher.send(Server.classes.start(gatsby())), teacher }
}

pub fn Classroom.code(self) -> Text { @teacher.send(Server.classes.taught(@id)).join_code }

pub fn Classroom.enroll(self, name: Str) -> TestClient {
  student = joined(name)
  _ = student.send(Server.classes.join(@code()))
  student
}

pub fn Classroom.teacher_tab(self, section: Str = "") -> BrowserTab {
  @teacher.open_tab("/teach/{@id}{section}")
}

pub fn Classroom.student_tab(self, student: TestClient) -> BrowserTab {
  student.open_tab("/read/{@id}")
}

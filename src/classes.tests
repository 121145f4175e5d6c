import test_tabs { css }
import time
import server/scenarios
import ../share/book { ClassName, PageNumber }
import ./account { joined, signed_in }
import ./main { play }
import ./people { invited }
import ./shelf

// Scenes start on March 1, so this leaves ten days to read.
pub fn gatsby(class_name: ClassName = "Period 3", length: PageNumber = 200) -> Assignment {
  due = time.Date { year: 2027, month: 3, day: 10 }
  Assignment { class_name, title: "The Great Gatsby", author: "F. Scott Fitzgerald", length, due }
}

test "a teacher starts a class, and is told of a mistake first" with scenarios, test_tabs {
  play(() => {
    tab = invited("tess", :teacher).0.open_tab("/")
    tab.click("Start a class")
    tab.type("Class name", "Period 3")
    tab.type("Book title", "Emma")
    tab.type("Number of pages", "0")
    tab.type("Finish by", "2027-03-10")
    tab.click("Start the class")
    expect tab.is_visible("Enter a number from 1 to 5,000.")
    tab.type("Number of pages", "410")
    tab.click("Start the class")
    tab.visit("/")
    expect tab.texts(css(".book h3")) == ["Emma"]
    expect tab.has_text(css(".book"), "410 pages · Finish by Mar 10, 2027")
  })
}

test "a student can't start a class" with scenarios, test_tabs {
  play(() => {
    ann = joined("ann")
    expect not ann.open_tab("/").is_visible("Start a class")
    expect ann.send(Server.classes.start(gatsby())) fails e
      and e.message == "Only a teacher can start a class."
  })
}

test "someone who is no longer a teacher loses their classes" with scenarios {
  play(() => {
    (tess, tess_id) = invited("tess", :teacher)
    _ = tess.send(Server.classes.start(gatsby()))
    signed_in("admin").send(Server.people.set_role(tess_id, :student))
    expect tess.send(Server.shelf.mine()).teaching.is_empty()
  })
}

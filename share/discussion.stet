// How far a discussion can go without spoiling the book.
import ./book { PageNumber }

// How many students the teacher waits for.
pub type Quorum = Int where it >= 1, "Choose at least one student."

// `chosen` is none if the teacher waits for everyone. The class may have shrunk since they chose.
pub fn quorum_for(chosen: Quorum?, class_size: Int) -> Quorum {
  claim result == match chosen {
    some(number) if number <= class_size => Int(number)
    else => if class_size > 0 { class_size } else { 1 }
  }

  // Discussion never waits for a student who isn't there.
  claim class_size <= 0 or result <= class_size

  max(1, min(chosen else class_size, class_size))
}

// `bookmarks` has the page that each student has reached with no gaps. The result is 0 if too few
// have begun.
pub fn safe_page(bookmarks: [Int], quorum: Quorum, length: PageNumber) -> Int {
  claim 0 <= result <= length

  // A page is safe exactly when enough students have reached it.
  claim every page in 1..=length {
    (page <= result) == (bookmarks.count(reached => reached >= page) >= quorum)
  }

  // A teacher who waits for everyone spoils the book for nobody.
  claim if quorum >= bookmarks.size {
    every reached in bookmarks { result <= max(0, reached) }
  }

  for page in 1..=length {
    if bookmarks.count(reached => reached >= page) < quorum { return page - 1 }
  }

  length
}

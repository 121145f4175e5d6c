test "each student who is added to the quorum can only hold the page back" {
  bookmarks = [40, 90, 0, 40, 100]
  pages = List.filled_by(6, i => safe_page(bookmarks, i + 1, 100))
  expect pages == [100, 90, 40, 40, 0, 0]
}

test "nothing is safe in an empty class" { expect safe_page([], quorum_for(none, 0), 100) == 0 }

test "a quorum is never more than the class" {
  expect quorum_for(none, 25) == 25 and quorum_for(20, 25) == 20 and quorum_for(20, 18) == 18
}

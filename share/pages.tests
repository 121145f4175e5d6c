pub fn spans_of(ranges: [(Int, Int)]) -> List<Span> {
  ranges.map(((first, last)) => Span { first, last })
}

test "an empty log has reached nowhere, and has no gaps" {
  expect reached([], 10) == 0 and count_read([], 10) == 0 and gaps([], 10).is_empty()
}

test "overlapping and repeated ranges count once" {
  spans = spans_of([(1, 20), (10, 30), (1, 20), (15, 15)])
  expect count_read(spans, 100) == 30 and reached(spans, 100) == 30
}

test "ranges that touch leave no gap, in either order" {
  expect reached(spans_of([(21, 30), (11, 20), (1, 10)]), 30) == 30
}

test "one skipped page is a gap, even if it's the first" {
  spans = spans_of([(2, 10), (12, 20)])
  expect reached(spans, 30) == 0 and count_read(spans, 30) == 18
  expect gaps(spans, 30) == spans_of([(1, 1), (11, 11)])
}

test "pages past the end of a shortened book neither count nor leave a gap" {
  spans = spans_of([(1, 5), (40, 50)])
  expect count_read(spans, 10) == 5 and gaps(spans, 10).is_empty()
  expect reached(spans_of([(1, 50)]), 10) == 10
}

test "the next page follows the latest range, and goes back to a gap from the end" {
  expect next_page(spans_of([(1, 10), (21, 25)]), 30) == 26
  expect next_page(spans_of([(1, 20), (5, 8)]), 30) == 21
  expect next_page(spans_of([(1, 10), (21, 30)]), 30) == 11
  expect next_page(spans_of([(1, 30)]), 30) is none
}

type SmallPage = Int where 1 <= it <= 30

test "the stretches match a tally of every page" (
  ends: List<(SmallPage, SmallPage)>,
  length: SmallPage,
) {
  spans = ends.map(((a, b)) => Span { first: min(a, b), last: max(a, b) })
  var tally = List.filled(length, 0)
  for span in spans {
    for index in span.first - 1..span.last {
      if index < length { tally[index] += 1 }
    }
  }

  furthest = tally.find_last_where(times => times > 0) else -1
  var expected = List<Mark>()
  for index, times in tally {
    unread: Mark = if index < furthest { :gap } else { :ahead }
    expected.push(if times > 1 { :reread } else if times == 1 { :read } else { unread })
  }

  var drawn = List<Mark>()
  for stretch in stretches(spans, length) {
    expect stretch.pages.first == drawn.size + 1 and drawn.last() != stretch.mark
    drawn.grow_by(stretch.pages.size(), stretch.mark)
  }

  expect drawn == expected
  expect first_gap(spans, length) == gaps(spans, length).first()
}

// The books that someone is teaching or reading.
import icons { Icon }
import ../../share/book { Assignment }
import ../../share/progress { Progress }
import ../../share/schedule { Plan }
import ../../src/shelf { JoinedBook, TaughtBook }
import ./cover { Cover, length_and_due }
import ./join_screen { JoinClassForm }
import ./layout { Shell }
import ./pace_words
import ./strip { Strip }
import ./today
import ./words

view HomeScreen() at "/" in Shell {
  live books = await Server.shelf.mine()

  <title>"Your books"</title>
  <header>
    <h1>"Your books"</h1>
    if @books.may_teach {
      <a class="button primary" href="/new-class"><Icon name={icons.plus}/>"Start a class"</a>
    }
  </header>
  if @books.teaching.is_empty() and @books.reading.is_empty() {
    <EmptyShelf may_teach={@books.may_teach}/>
  } else {
    <ul class="shelf">
      for book in @books.teaching { <TaughtCard book={book}/> }
      for book in @books.reading { <JoinedCard book={book}/> }
    </ul>
  }
  if not @books.may_teach {
    <h2>"Join a class"</h2>
    <JoinClassForm/>
  }
}

view EmptyShelf(may_teach: Bool) {
  <div class="empty">
    <Icon name={icons.book_open}/>
    <h2>"Nothing on your shelf yet"</h2>
    if may_teach {
      <p>"Start a class with the book you're reading, and you'll get a code for your students."</p>
    } else {
      <p>"Join your class with the code from your teacher."</p>
      <small>"Are you the teacher? Ask this site's admin to give you that role."</small>
    }
  </div>
}

view TaughtCard(book: TaughtBook) {
  <BookCard assignment={book.assignment} href="/teach/{book.class_id}">
    if book.class_size == 0 {
      <p class="muted">"Nobody has joined yet"</p>
      if book.quorum is not none {
        <small class="muted">"Discussion waits for {words.head_count(book.quorum, 0)}"</small>
      }
    } else {
      <small class="muted">
        "Safe to discuss with {words.head_count(book.quorum, book.class_size)}"
      </small>
      <strong>{words.safe_pages(book.safe_page, book.assignment.length)}</strong>
    }
  </BookCard>
}

view JoinedCard(book: JoinedBook) {
  live progress =
    Progress(book.spans, Plan(book.assignment, book.schedule, book.extension), today.date)

  <BookCard
    assignment={Assignment { ..book.assignment, due: @progress.plan.final.date }}
    href="/read/{book.class_id}"
  >
    <Strip spans={book.spans} length={book.assignment.length}/>
    <p>
      "{@progress.pages_read} of {book.assignment.length} read · {pace_words.headline(@progress)}"
      if pace_words.aim(@progress) is some(aim) { " for {aim}" }
    </p>
    if pace_words.behind(@progress) is some(behind) {
      <div><span class="badge warning">{behind}</span></div>
    }
  </BookCard>
}

view BookCard(assignment: Assignment, href: Href, children: view()) {
  <li class="card book">
    <Cover title={assignment.title}/>
    <div class="about">
      <p class="eyebrow">{assignment.class_name}</p>
      <h3><a href={href}>{assignment.title}</a></h3>
      <small class="muted">{length_and_due(assignment)}</small>
      <div class="standing">children()</div>
    </div>
  </li>
}

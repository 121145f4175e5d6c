// What a visitor sees, at any address, until they've signed in.
import icons { Icon }
import ../../share/pages { Span }
import ./sign_in { SignInForm }
import ./strip { BookStrip }

const sample_log: List<Span> = [
  Span { first: 1, last: 78 },
  Span { first: 30, last: 44 },
  Span { first: 95, last: 130 },
]

pub view Welcome() {
  <main class="welcome">
    <div class="stack">
      <p class="brand"><Icon name={icons.bookmark}/>"Class Novel Bookmark"</p>
      <h1>"One book, a whole class, and no spoilers."</h1>
      <p class="muted">
        "Log the pages you read, and your teacher's questions open as you reach them. Teachers see how far the discussion can safely go."
      </p>
      <div aria-hidden="true"><BookStrip spans={sample_log} length={200}/></div>
    </div>
    <SignInForm/>
  </main>
}

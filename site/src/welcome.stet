// What a visitor sees, at any address, until they've signed in.
import icons { Icon }
import ./sign_in { SignInForm }

pub view Welcome() {
  <main class="welcome">
    <div class="stack">
      <p class="brand"><Icon name={icons.bookmark}/>"Class Novel Bookmark"</p>
      <h1>"One book, a whole class, and no spoilers."</h1>
      <p class="muted">
        "Log the pages you read, and your teacher's questions open as you reach them. Teachers see how far the discussion can safely go."
      </p>
    </div>
    <SignInForm/>
  </main>
}

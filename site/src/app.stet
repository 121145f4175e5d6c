// The page. Each screen is a view with an address. To add one, write it in a file of its own and
// import that file here.
import calls { CallError }
import site
import ./layout { Layout }
import ./account_screen
import ./discussion_screen
import ./home_screen
import ./join_screen
import ./new_class_screen
import ./people_screen
import ./question_screen
import ./questions_screen
import ./reading_screen
import ./reset_screens
import ./schedule_screen
import ./settings_screen
import ./student_screen
import ./students_screen
import ./welcome { Welcome }

// Students share school computers, so a half-written answer mustn't outlast signing out.
const config = site.Config { erase_unsent_at_sign_out: true }

// This takes a screen's place if there's no such address, or if a query that the screen awaits is
// refused.
view ErrorPage(error: CallError) at else in Layout {
  // If a session has just ended, the layout is already offering a sign-in.
  if error.kind is :signed_out and not Server.session_ended {
    <Welcome/>
  } else {
    <div class="empty dead-end">
      <h1>{error.message}</h1>
      <a href="/">"Back to your books"</a>
    </div>
  }
}

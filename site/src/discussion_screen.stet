// A teacher's first screen for a class, which says how far discussion can go.
import icons { Icon }
import ../../share/book { PageNumber }
import ../../share/discussion
import ../../share/pages
import ../../src/classes { TaughtClass }
import ../../src/questions { Question }
import ../../src/roster { ClassMember }
import ./class_chart { ClassChart }
import ./class_layout { ClassLayout }
import ./class_schedule { BehindSchedule, NextCheckpoint }
import ./names { Name }
import ./quorum_choice { quorum_choice }
import ./quorum_picker { EveryoneButton, HeadCount, QuorumPicker }
import ./words

view DiscussionScreen(class_id: Text) at "/teach/{class_id}" in ClassLayout {
  live taught = await Server.classes.taught(class_id)
  live members = await Server.roster.members(class_id)
  live pinned = await Server.questions.list(class_id)

  if @members.is_empty() {
    <div class="empty">
      <Icon name={icons.users}/>
      <h2>"Nobody has joined yet"</h2>
      <p>"Students create an account, and then join with this code."</p>
      <p class="join-code">{@taught.join_code}</p>
      if @taught.quorum is not none {
        <HeadCount chosen={@taught.quorum} class_size={0}/>
        <EveryoneButton on.click={Server.roster.set_quorum(class_id, none)}/>
      }
    </div>
  } else {
    <Discussion taught={@taught} members={@members} pinned={@pinned}/>
  }
}

view Discussion(taught: TaughtClass, members: List<ClassMember>, pinned: List<Question>) {
  live choice = quorum_choice(taught.id, taught.quorum)
  live quorum = discussion.quorum_for(@choice.latest, members.size)
  live length = taught.assignment.length
  live safe_page = discussion.safe_page(members.map(member => member.reached), @quorum, @length)

  <div class="card stack panel">
    <div class="verdict">
      <div>
        <p class="eyebrow">"Safe to discuss"</p>
        <p class="safe-page" role="status">{words.safe_pages(@safe_page, @length)}</p>
      </div>
      <QuorumPicker choice={@choice} class_size={members.size}/>
    </div>
    <ClassChart members={members} safe_page={@safe_page} length={@length}/>
  </div>
  <div class="desk">
    <div class="desk-main stack">
      <SafeQuestions class_id={taught.id} pinned={pinned} safe_page={@safe_page}/>
    </div>
    <div class="desk-side card stack">
      <NextCheckpoint taught={taught} members={members}/>
      <BehindSchedule taught={taught} members={members}/>
    </div>
    <div class="stack">
      <WhoToWaitFor class_id={taught.id} members={members} safe_page={@safe_page} length={@length}/>
    </div>
  </div>
}

// The latest come first, since the earlier ones have probably been discussed.
view SafeQuestions(class_id: Text, pinned: List<Question>, safe_page: Int) {
  live safe = pinned.filter(question => question.details.page <= safe_page).reversed()

  <h2>"Questions to talk about"</h2>
  if @safe.is_empty() {
    <p class="muted">"None of your questions is within the safe pages yet."</p>
  }
  <ul class="list safe-questions">
    for question in @safe {
      <li>
        <div>
          <span class="prompt">{question.details.text}</span>
          <small>
            "Page {question.details.page} · "
            <a href="/teach/{class_id}/questions/{question.id}">
              {words.answer_count(question.answer_count)}
            </a>
          </small>
        </div>
      </li>
    }
  </ul>
}

// Lists those who haven't reached the safe page, or else those whom the next page is waiting for.
// If that's the whole class, only those with a gap are worth naming.
view WhoToWaitFor(class_id: Text, members: List<ClassMember>, safe_page: Int, length: PageNumber) {
  live spoiled = members.filter(member => member.reached < safe_page)
  live awaited = if members.all(member => member.reached == safe_page) {
    members.filter(member => pages.first_gap(member.spans, length) is not none)
  } else {
    members.filter(member => member.reached == safe_page)
  }

  if not @spoiled.is_empty() {
    <h2>"Would hear spoilers"</h2>
    <BookmarkList class_id={class_id} members={@spoiled} length={length}/>
  } else if not @awaited.is_empty() {
    <h2>"Waiting on"</h2>
    <BookmarkList class_id={class_id} members={@awaited} length={length}/>
  }
}

view BookmarkList(class_id: Text, members: List<ClassMember>, length: PageNumber) {
  <ul class="list bookmarks">
    for member in members {
      <li>
        <div><a href="/teach/{class_id}/students/{member.id}"><Name name={member.name}/></a></div>
        <span class="muted">{words.place(member.reached, member.spans, length)}</span>
      </li>
    }
  </ul>
}

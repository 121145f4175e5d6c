// Where a teacher chooses how many students Discussion waits for.
import ../../share/discussion { Quorum }
import ./quorum_choice { quorum_choice }
import ./slider { Slider }
import ./words

pub view QuorumPicker(choice: quorum_choice, class_size: Int) {
  <div class="choice">
    <label>
      <HeadCount chosen={choice.latest} class_size={class_size}/>
      <Slider
        label="Students to wait for"
        number={discussion.quorum_for(choice.latest, class_size)}
        most={class_size}
        on.move={choice.hold(if value < class_size { Quorum.of(value) } else { none })}
        on.let_go={choice.let_go()}
        on.cancel={choice.cancel()}
      />
      <small>"A student counts only as far as they've read with no gaps."</small>
    </label>
    if choice.latest is some(number) and number >= class_size {
      <EveryoneButton on.click={choice.save(none)}/>
    }
  </div>
}

pub view HeadCount(chosen: Quorum?, class_size: Int) {
  <span class="quorum">"Wait for " <b>{words.head_count(chosen, class_size)}</b></span>
}

// The slider's end means everyone too, but it can't be moved there if that's where it is.
pub view EveryoneButton(...button) {<button class="small" ...>"Wait for everyone"</button>}

// Goes with an answer that was written for an earlier wording, wherever that answer is shown.
pub view RewordedMark() {
  <small class="warning">"The question was reworded after this answer"</small>
}

test "\"Changed since your reply\" goes by times only if neither message has a count" {
  (early, late) = (Moment.epoch(), Moment.epoch() + 1m)
  (early_answer, late_answer) =
    (Answer { text: "A", written_at: early }, Answer { text: "A", written_at: late })
  (early_reply, late_reply) =
    (Reply { text: "B", written_at: early }, Reply { text: "B", written_at: late })
  expect late_answer.is_changed_since(early_reply)
  expect not early_answer.is_changed_since(late_reply)
  expect not late_answer.is_changed_since(Reply { ..early_reply, changes_seen: 0 })
  expect Answer { ..early_answer, changes: 1 }.is_changed_since(late_reply)
}

// Finding rows in the tables, and deleting those that belong together.
part of state

// A student who has logged nothing has no row.
pub fn open_log(stored: Private<ReadingLog>?, reader: Reader) -> ReadingLog {
  if stored is some(row) and row.read(reader) is some(log) { log } else { ReadingLog {} }
}

// The ids of those who are in a class, or else of those who have been removed from it.
pub fn State.students_in(self, class_id: Str, is_removed: Bool) -> List<Text> {
  claim every id: Text {
    result.has(id) == (@seats.row((class_id, id))?.is_removed == is_removed)
  }

  claim result.all_distinct(id => id)

  keys = @seats.keys_in(:under(class_id))
  prove every id: Text { keys.has((Text(class_id), id)) == @seats.has((class_id, id)) }
  prove keys.all_distinct(key => key.1)
  keys.filter(key => @seats.get(key)?.is_removed == is_removed).map(key => key.1)
}

pub data Pin { question_id: Text, page: PageNumber }

// In page order. Those on one page are in the order that they were pinned.
pub fn State.pins_in(self, class_id: Str) -> List<Pin> {
  claim every pin in result { @pins.row((class_id, pin.question_id)) == pin.page }
  claim every id: Text {
    if @pins.row((class_id, id)) is not none {
      any pin in result { pin.question_id == id }
    }
  }

  pins = @pins.all().under(class_id).map(row => Pin { question_id: row.key().1, page: row.value() })
  pins.sorted_by(pin => pin.page)
}

pub fn State.page_of(self, class_id: Str, question_id: Str) -> PageNumber {
  @pins.get((class_id, question_id)) else fail calls.not_found("That question has been deleted.")
}

pub fn State.pins_are_within(self, class_id: Str, length: PageNumber) -> Bool {
  claim result == every id: Text { (@pins.get((class_id, id)) else 0) <= length }

  @pins.keys_in(:under(class_id)).all(key => (@pins.get(key) else 0) <= length)
}

pub fn State.remove_question(edit self, class_id: Str, question_id: Str) {
  @pins.remove((class_id, question_id))
  @prompts.remove((class_id, question_id))
  _ = @replies.remove_range(:under((class_id, question_id)))
  _ = @answers.remove_range(:under((class_id, question_id)))
}

pub fn State.remove_class(edit self, class_id: Str) {
  @classes.remove(class_id)
  _ = @seats.remove_range(:under(class_id))
  _ = @logs.remove_range(:under(class_id))
  _ = @extensions.remove_range(:under(class_id))
  _ = @pins.remove_range(:under(class_id))
  _ = @prompts.remove_range(:under(class_id))
  _ = @answers.remove_range(:under(class_id))
  _ = @replies.remove_range(:under(class_id))
}

// What a teacher plans between the start of a book and its due date.
import time
import ./book { PageNumber }

pub const max_checkpoints = 100

// Every page through `page` is to be read by the end of `date`.
pub data Checkpoint { page: PageNumber, date: time.Date }

// `checkpoints` are in order, and leave out the final one, which is the book's end and due date.
pub data Schedule { checkpoints: List<Checkpoint> = [] }

// What a teacher says about a class and its book. A form shows the message after each `where`.
import time

pub const max_pages = 5_000

pub type PageNumber = Int where 1 <= it <= max_pages, "Enter a number from 1 to 5,000."

pub type ClassName = Text
  where not it.is_blank() and it.char_count() <= 80, "Name the class, in up to 80 characters."

pub type Title = Text
  where not it.is_blank() and it.char_count() <= 150, "Enter a title of up to 150 characters."

pub type Author = Text where it.char_count() <= 100, "Keep the author to 100 characters."

// `due` is the last day for reading.
pub data Assignment {
  class_name: ClassName,
  title: Title,
  author: Author,
  length: PageNumber,
  due: time.Date,
}

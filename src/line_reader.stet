// Reads the lines of a file in the folder, each of which begins with a keyword.

// `number` counts the lines that have been read.
pub type Lines { all: List<Str>, pub readonly number: Size = 0 }

pub fn Lines.new(text: Str) -> Lines { Lines { all: text.trim_prefix("\u{feff}").lines() } }

// Returns the first word and the rest of the next line that isn't blank or a comment.
pub fn Lines.next(edit self) -> (Str, Str)? {
  while @number < @all.size {
    line = @all[@number].trim_start()
    @number += 1
    if not line.is_empty() and not line.starts_with("#") { return first_word(line) }
  }

  none
}

pub fn first_word(text: Str) -> (Str, Str) {
  end = text.find_in(blanks) else text.size
  (text[..end], text[end..].trim_start())
}

const blanks = ascii_set(" \t")

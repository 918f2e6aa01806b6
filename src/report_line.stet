// A line of a restore list or a site report.
import printf
import time
import ./stamp

// How many levels a line is indented. The deepest is a file, under a volume, under a site.
pub type Depth = Int where 0 <= it <= 3

pub data Line {
  depth: Depth = 0,
  // A line about an older version holds that version's date apart from its words, so that the
  // screen can keep the date in view.
  older_date: Moment? = none,
  words: Text,
}

const indents: List<Text> = ["", "  ", "    ", "      "]

pub fn Line.at_depth(take self, depth: Depth) -> Line {
  // Claims about a list call this too, so they wouldn't notice if it lost an offer's date.
  claim result.older_date == old @older_date and result.words == old @words

  Line { ..self, depth }
}

// Names come from the folder, so their control characters are replaced.
pub fn Line.text(self) -> Text {
  claim result.starts_with(indents[@depth])

  // The date comes first, so that a narrow screen can't cut it off and leave the rest.
  claim if @older_date is some(modified) {
    result.starts_with("{indents[@depth]}{stamp.format(modified)}")
  }

  claim result.ends_with(printf.replace_control_chars(@words))

  date: Text = if @older_date is some(modified) { "{stamp.format(modified)}  " } else { "" }
  "{indents[@depth]}{date}{printf.replace_control_chars(@words)}"
}

// Returns the beginning of an older version's line, up to the time of day.
pub fn Line.through_day(self) -> Text? {
  day = time.date(try @older_date)
  "{indents[@depth]}{day} "
}

// Returns the lines that begin a part with this many items.
pub fn part_heading(title: Str, count: Size) -> List<Line> {
  [Line { words: "" }, heading_line(title, count)]
}

pub fn heading_line(title: Str, count: Size) -> Line {
  claim result.looks_like_heading()

  Line { words: "{title} ({count.with_commas()}):" }
}

// Print has no bold, so a heading is known by the count and colon that end it, and the screen goes
// by the same sign. A name that happens to end that way looks like a heading in both.
pub fn Line.looks_like_heading(self) -> Bool { @words.ends_with("):") }

// A line of a restore list or a site report.
import printf
import time
import ./stamp

// A line about an older version holds that version's date apart from its words, so that the screen
// can keep the date in view.
pub type Line = plain(Text) | older(indent: Size, modified: Moment, words: Text)

// Names come from the folder, so their control characters are replaced.
pub fn Line.text(self) -> Text {
  // The date comes first, so that a narrow screen can't cut it off and leave the rest.
  claim if self is :older(indent, modified, _) {
    result.starts_with("{" ".repeat(indent)}{stamp.format(modified)}")
  }

  claim if self is :plain(words) | :older(_, _, words) {
    result.ends_with(printf.replace_control_chars(words))
  }

  match self {
    :plain(words) => printf.replace_control_chars(words)
    :older(indent, modified, words) =>
      "{" ".repeat(indent)}{stamp.format(modified)}  {printf.replace_control_chars(words)}"
  }
}

// Returns the beginning of an older version's line, up to the time of day.
pub fn Line.through_day(self) -> Text? {
  :older(indent, modified, _) = self else return none
  "{" ".repeat(indent)}{time.date(modified)} "
}

pub fn texts(lines: [Line]) -> List<Text> { lines.map(line => line.text()) }

// Returns the lines that begin a part with this many items.
pub fn part_heading(title: Str, count: Size) -> List<Line> {
  [:plain(""), :plain("{title} ({count.with_commas()}):")]
}

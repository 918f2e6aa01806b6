// Works out which version of one file each backup holds, from what the listings say about it.
//
// Backups are numbered in the order that they were taken, and a file's versions are numbered too.
import ./bases { Bases }

// A listing's line about the file: the version that it stored, or none for a deletion.
pub data Mention { backup: Size, version: Size? }

// From the backup `start` until the next span, the file is at this version, or is absent.
pub data Span { start: Size, version: Size? }

pub type Timeline { pub readonly spans: List<Span> }
  claim every i in 0..@spans.size {
    every j in 0..i { @spans[j].start < @spans[i].start }
  }

pub fn Timeline.new(bases: Bases, mentions: [Mention]) -> Timeline {
  require is_in_order(mentions, bases.all.size)

  // Each backup holds what its listing says.
  claim every mention in mentions { result.version_at(mention.backup) == mention.version }
  claim every backup, base in bases.all {
    is_mentioned(mentions, backup) or inherits(result, backup, base)
  }

  // Once a file is gone, a backup shows only what has been stored since, and not what comes later.
  claim every backup in 0..bases.all.size { is_current(result, mentions, backup) }

  // No file drops out in silence while its base and the backup before agree that it's there.
  claim every backup, base in bases.all {
    if not is_mentioned(mentions, backup)
        and base is some(earlier)
        and result.version_at(earlier) is some(version)
        and result.version_at(backup - 1) == version {
      result.version_at(backup) == version
    }
  }

  // This visits only the backups that could change the file, since most change few of the files.
  var timeline = Timeline { spans: [] }
  var backup: Size = 0, next: Size = 0
  prove every i in 0..mentions.size {
    every j in 0..i { mentions[j].backup < mentions[i].backup }
  }

  while backup < bases.all.size {
    invariant backup <= bases.all.size and next <= mentions.size
    invariant every span in timeline.spans { span.start < backup }
    invariant every at, mention in mentions { (at < next) == (mention.backup < backup) }
    invariant every mention in mentions[..next] {
      timeline.version_at(mention.backup) == mention.version
    }

    invariant every done in 0..backup {
      is_mentioned(mentions, done) or inherits(timeline, done, bases.all[done])
    }

    invariant every done in 0..backup { is_current(timeline, mentions, done) }

    spec before = timeline
    spec visited = backup
    var version: Size? = none
    if next < mentions.size and mentions[next].backup == backup {
      version = mentions[next].version
      next += 1
    } else if bases.all[backup] is some(base) {
      version = timeline.carried_from(base)
    }

    timeline.hold(backup, version)
    proof keeps_the_past(before, timeline, bases.all, mentions, backup)
    prove is_mentioned(mentions, backup) or inherits(timeline, backup, bases.all[backup])
    prove is_current(timeline, mentions, backup)

    // An absent file comes back only by a mention. One that's there also stays as it is while each
    // backup builds on one from its present span.
    upcoming = mentions.get(next)?.backup else bases.all.size
    backup = if timeline.spans.last() is some(span) and span.version is not none {
      min(upcoming, bases.next_break(backup + 1, span.start))
    } else {
      upcoming
    }

    prove every skipped in visited + 1..backup { inherits(timeline, skipped, bases.all[skipped]) }

    prove every skipped in visited + 1..backup { is_current(timeline, mentions, skipped) }
  }

  timeline
}

fn is_in_order(mentions: [Mention], backup_count: Size) -> Bool {
  every at, mention in mentions {
    mention.backup < backup_count and (at == 0 or mentions[at - 1].backup < mention.backup)
  }
}

spec fn is_mentioned(mentions: [Mention], backup: Int) -> Bool {
  any mention in mentions { mention.backup == backup }
}

// Whether a backup that doesn't mention the file has what it should. That's its base's version if
// the file has had that version since it was last gone. Otherwise, or if it's complete, it has
// none.
spec fn inherits(timeline: Timeline, backup: Size, base: Size?) -> Bool {
  if base is some(earlier) and has_had(timeline, earlier, backup) {
    timeline.version_at(backup) == timeline.version_at(earlier)
  } else {
    timeline.version_at(backup) is none
  }
}

spec fn has_had(timeline: Timeline, base: Size, backup: Size) -> Bool {
  any since in base..backup {
    timeline.version_at(since) == timeline.version_at(base)
      and every between in since..backup { timeline.version_at(between) is not none }
  }
}

spec fn is_current(timeline: Timeline, mentions: [Mention], backup: Size) -> Bool {
  timeline.version_at(backup) is none or any source in mentions {
    source.backup <= backup
      and source.version == timeline.version_at(backup)
      and every later in source.backup..=backup { timeline.version_at(later) is not none }
  }
}

// Whether a backup has the right version doesn't depend on any later backup.
proof fn keeps_the_past(
  before: Timeline,
  after: Timeline,
  bases: [Size?],
  mentions: [Mention],
  end: Size,
) {
  require end <= bases.size
  require every done in 0..end { after.version_at(done) == before.version_at(done) }
  claim every done in 0..end {
    inherits(after, done, bases[done]) == inherits(before, done, bases[done])
  }

  claim every done in 0..end {
    is_current(after, mentions, done) == is_current(before, mentions, done)
  }
}

// Returns the position of the span that has this backup, or none before the file was first stored.
pub fn Timeline.span_at(self, backup: Size) -> Size? {
  @spans.find_last_where(span => span.start <= backup)
}

pub fn Timeline.version_at(self, backup: Size) -> Size? { @spans[try @span_at(backup)].version }

// Returns the version at `base`, unless the file has been gone and hasn't had that version since.
fn Timeline.carried_from(self, base: Size) -> Size? {
  claim every backup: Size {
    if base < backup and every span in @spans { span.start < backup } {
      result == if has_had(self, base, backup) { @version_at(base) } else { none }
    }
  }

  version = try @version_at(base)
  @spans.last_where(span => span.version is none or span.version == version)?.version
}

// Most files seldom change, so only the changes are kept.
fn Timeline.hold(edit self, start: Size, version: Size?) {
  proved require every span in @spans { span.start < start }
  claim every backup: Size {
    @version_at(backup) == if backup < start { (old self).version_at(backup) } else { version }
  }

  claim every span in @spans { span.start <= start }
  claim @spans.last()?.version == version

  if version != @spans.last()?.version { @spans.push(Span { start, version }) }
}

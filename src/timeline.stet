// Works out which version of one file each backup holds, from what the listings say about it.
//
// Backups are numbered in the order that they were taken, and a file's versions are numbered too.

// What one listing says about the file. A complete listing says `gone` by leaving it out.
pub type Report = stored(version: Size) | gone | unchanged_since(backup: Size)

// From the backup `start` until the next span, the file is at this version, or is absent.
pub data Span { start: Size, version: Size? }

pub type Timeline { pub readonly spans: List<Span> }
  claim every i in 0..@spans.size {
    every j in 0..i { @spans[j].start < @spans[i].start }
  }

// `reports` has an item for each backup.
pub fn Timeline.new(reports: [Report]) -> Timeline {
  require looks_back(reports)

  // Each backup holds what its listing says. It has its base's version only if the file has had
  // that version since it was last gone.
  claim every backup, report in reports {
    match report {
      :stored(version) => result.version_at(backup) == version
      :gone => result.version_at(backup) is none
      :unchanged_since(base) => if any since in base..backup {
        result.version_at(since) == result.version_at(base)
          and every between in since..backup { result.version_at(between) is not none }
      } {
        result.version_at(backup) == result.version_at(base)
      } else {
        result.version_at(backup) is none
      }
    }
  }

  // Once a file is gone, a backup shows only what has been stored since, and not what comes later.
  claim every backup in 0..reports.size {
    if result.version_at(backup) is some(version) {
      any source in 0..=backup {
        reports[source] == :stored(version)
          and every later in source..=backup { reports[later] != :gone }
      }
    }
  }

  // No file drops out in silence while its base and the backup before agree that it's there.
  claim every backup, report in reports {
    if report is :unchanged_since(base)
        and result.version_at(base) is some(version)
        and result.version_at(backup - 1) == version {
      result.version_at(backup) == version
    }
  }

  Timeline.of_versions(replay(reports))
}

fn looks_back(reports: [Report]) -> Bool {
  every backup, report in reports {
    if report is :unchanged_since(base) { base < backup } else { true }
  }
}

// Returns the position of the span that has this backup, or none before the file was first stored.
pub fn Timeline.span_at(self, backup: Size) -> Size? {
  @spans.find_last_where(span => span.start <= backup)
}

pub fn Timeline.version_at(self, backup: Size) -> Size? { @spans[try @span_at(backup)].version }

// This and `is_current` are the claims of `Timeline.new`, for a list with an item for each backup.
spec fn follows(reports: [Report], versions: [Size?], backup: Int) -> Bool {
  match reports[backup] {
    :stored(version) => versions[backup] == version
    :gone => versions[backup] is none
    :unchanged_since(base) => if any since in base..backup {
      versions[since] == versions[base]
        and every between in since..backup { versions[between] is not none }
    } {
      versions[backup] == versions[base]
    } else {
      versions[backup] is none
    }
  }
}

spec fn is_current(reports: [Report], versions: [Size?], backup: Int) -> Bool {
  if versions[backup] is some(version) {
    any source in 0..=backup {
      reports[source] == :stored(version)
        and every later in source..=backup { reports[later] != :gone }
    }
  } else {
    true
  }
}

fn replay(reports: [Report]) -> List<Size?> {
  require looks_back(reports)
  claim result.size == reports.size
  claim every backup in 0..reports.size { follows(reports, result, backup) }
  claim every backup in 0..reports.size { is_current(reports, result, backup) }

  var versions = List<Size?>()
  var present_since = 0
  for backup, report in reports {
    invariant present_since == 0 or versions[present_since - 1] is none
    invariant every done in present_since..backup { versions[done] is not none }

    version: Size? = match report {
      :stored(stored) => stored
      :gone => none
      // The base may be from before a deletion that another backup recorded.
      :unchanged_since(base) => {
        is_kept = versions[max(base, present_since)..].has(versions[base])
        if is_kept { versions[base] } else { none }
      }
    }

    if version is none { present_since = backup + 1 }
    versions.push(version)
  }

  versions
}

// Most files seldom change, so only the changes are kept.
fn Timeline.of_versions(versions: [Size?]) -> Timeline {
  claim every backup, version in versions { result.version_at(backup) == version }

  var spans = List<Span>()
  for start, version in versions {
    if version != spans.last()?.version { spans.push(Span { start, version }) }
  }

  Timeline { spans }
}

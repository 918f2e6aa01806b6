// Which backup each one builds on. Backups are numbered in the order that they were taken.

// `all` has each backup's base, which is none for a complete one.
pub type Bases { pub readonly all: List<Size?>, skips: List<Size> }
  claim looks_back(@all) and @skips.size == @all.size
  claim every backup in 0..@all.size { can_skip(@all, @skips, backup) }

fn looks_back(bases: [Size?]) -> Bool {
  every backup, base in bases { base is none or (base is some(earlier) and earlier < backup) }
}

pub spec fn all_build_on(bases: [Size?], from: Int, to: Int, earliest: Int) -> Bool {
  from <= to <= bases.size
    and every backup in from..to { bases[backup] is some(base) and base >= earliest }
}

// A backup's skip passes over only those whose bases are no earlier than its own.
spec fn can_skip(bases: [Size?], skips: [Size], backup: Int) -> Bool {
  if bases[backup] is some(base) { all_build_on(bases, backup, skips[backup], base) } else { true }
}

pub fn Bases.new(take bases: List<Size?>) -> Bases {
  require looks_back(bases)
  claim result.all == old bases

  var skips = List.filled(bases.size, Size(0))
  for backup in reverse 0..bases.size {
    if bases[backup] is some(base) { skips[backup] = skip(bases, skips, backup + 1, base) }
  }

  Bases { all: bases, skips }
}

// Returns the first backup, at or after `from`, that's complete or builds on one before `earliest`.
// If there's none, returns the number of backups.
pub fn Bases.next_break(self, from: Size, earliest: Size) -> Size {
  require from <= @all.size
  claim all_build_on(@all, from, result, earliest)

  skip(@all, @skips, from, earliest)
}

fn skip(bases: [Size?], skips: [Size], from: Size, earliest: Size) -> Size {
  proved require from <= bases.size and skips.size == bases.size
  proved require every backup in from..bases.size { can_skip(bases, skips, backup) }
  claim all_build_on(bases, from, result, earliest)

  var backup = from
  while backup < bases.size and bases[backup] is some(base) and base >= earliest {
    backup = skips[backup]
  }

  backup
}

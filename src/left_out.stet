// Finds the files that a backup's own chain gives, but that its view lacks because a listing
// outside the chain had them gone. The chain is the backup, its base, and so on back to a complete
// one.
import ./catalog { Backup, Catalog, File }
import ./timeline { Mention, Timeline }

// What's needed to tell whether a file is left out: what the listings say of it, in the order of
// their backups. It's private because it's empty for most files, and so is no record of a history.
pub type Evidence { mentions: List<Mention> }

// A file that has never been gone can't be left out. Keeping the mentions of those too would take a
// fifth more memory.
pub fn Evidence.new(take mentions: List<Mention>, history: Timeline) -> Evidence {
  has_been_gone = history.spans.any(span => span.version is none)
  Evidence { mentions: if has_been_gone { mentions } else { [] } }
}

pub spec fn has_evidence(file: File) -> Bool { not file.evidence.mentions.is_empty() }

spec fn is_in_chain(backups: [Backup], member: Int, backup: Size) -> Bool {
  claim if result { member <= backup }
  decreases backup

  member == backup
    or (backups.get(backup)?.base is some(base)
      and base < backup
      and is_in_chain(backups, member, base))
}

// Whether the file is stored by the last listing in this backup's chain that mentions it.
spec fn is_given(file: File, backups: [Backup], backup: Size) -> Bool {
  any at, stored in file.evidence.mentions {
    stored.version is not none
      and is_in_chain(backups, stored.backup, backup)
      and every later, other in file.evidence.mentions {
        if later > at { not is_in_chain(backups, other.backup, backup) }
      }
  }
}

spec fn is_left_out(file: File, folder: Str, backups: [Backup], backup: Size) -> Bool {
  file.path.starts_with(folder)
    and is_given(file, backups, backup)
    and file.timeline.version_at(backup) is none
}

// Returns the positions of the folder's files that are left out, in the order of their paths.
// `folder` is empty or ends in a slash.
pub fn files_in(records: Catalog, folder: Str, backup: Size) -> List<Size> {
  claim every number, file in records.files {
    result.has(number) == is_left_out(file, folder, records.backups, backup)
  }

  claim every number in result { number < records.files.size }
  claim every i in 1..result.size { result[i - 1] < result[i] }

  chain = chain_of(records.backups, backup)
  var found = List<Size>()
  for number, file in records.files {
    invariant every done in found { done < number }

    // Most files keep no mentions, so this order spares reading their timelines and paths.
    if gives(chain, file)
        and file.timeline.version_at(backup) is none
        and file.path.starts_with(folder) {
      found.push(number)
    }
  }

  found
}

// Returns whether each backup up to this one is in its chain.
fn chain_of(backups: [Backup], backup: Size) -> List<Bool> {
  proved require catalog.builds_on_earlier(backups)
  claim result.size == backup + 1
  claim every member, is_in in result { is_in == is_in_chain(backups, member, backup) }

  var chain = List.filled(backup + 1, false)
  var next: Size? = backup
  while next is some(member) {
    // The chain is the backups that have been met, and then the next one's chain.
    invariant every other, is_in in chain {
      is_in_chain(backups, other, backup)
        == (is_in or (next is some(rest) and is_in_chain(backups, other, rest)))
    }

    chain[member] = true
    next = backups[member].base
  }

  chain
}

fn gives(chain: [Bool], file: File) -> Bool {
  last = file.evidence.mentions.last_where(
    mention => mention.backup < chain.size and chain[mention.backup]
  )
  last?.version is not none
}

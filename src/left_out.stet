// Finds the files that a backup's own chain gives, but that its view lacks because a listing
// outside the chain had them gone. The chain is the backup, its base, and so on back to a complete
// one.
import ./catalog { Backup, Catalog, File }

// Returns the positions of the folder's files that are left out, in the order of their paths.
// `folder` is empty or ends in a slash.
pub fn files_in(records: Catalog, folder: Str, backup: Size) -> List<Size> {
  chain = chain_of(records.backups, backup)
  var found = List<Size>()
  for number, file in records.files {
    if gives(chain, file)
        and file.timeline.version_at(backup) is none
        and file.path.starts_with(folder) {
      found.push(number)
    }
  }

  found
}

// Returns whether each backup is in this one's chain.
fn chain_of(backups: [Backup], backup: Size) -> List<Bool> {
  var chain = List.filled(backups.size, false)
  var next: Size? = backup
  while next is some(member) {
    chain[member] = true
    next = backups[member].base
  }

  chain
}

fn gives(chain: [Bool], file: File) -> Bool {
  file.mentions.last_where(mention => chain[mention.backup])?.version is not none
}

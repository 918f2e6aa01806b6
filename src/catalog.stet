// All that the folder says: the backups, the volumes and their sites, and each file's versions.
import time { Date }
import ./left_out { Evidence }
import ./listing { Content }
import ./piece_index
import ./register { Register }
import ./sites { Site, Sites }
import ./timeline { Mention, Timeline }

part catalog_builder

// A position in the catalog's volumes.
pub type Volume = distinct Int

// `base` is the position of the backup that this one holds the changes since.
pub data Backup { name: Text, taken: Moment, base: Size? }

// A version as one backup stored it, with the volume of each piece.
pub data StoredCopy { backup: Size, pieces: Pieces }

pub type Pieces = List<Volume> where it.size > 0

// The copies are in the order of their backups.
pub data Version { content: Content, copies: List<StoredCopy> }

pub data File { path: Text, versions: List<Version>, timeline: Timeline, evidence: Evidence }

// Volumes are in the order of their names, and files in the order of their paths, which keeps each
// folder's files together.
pub type Catalog {
  pub readonly backups: List<Backup>,
  pub readonly volumes: List<Text>,
  pub readonly files: List<File>,
  // This is none if the folder has no register.
  pub readonly sites: Sites? = none,
}
  claim every i in 0..@backups.size {
    every j in 0..i { @backups[j].taken <= @backups[i].taken }
  }
  claim builds_on_earlier(@backups)
  claim if @sites is some(known) {
    known.places.size == @volumes.size and piece_index.describes(known.index, @files)
  }

pub spec fn builds_on_earlier(backups: [Backup]) -> Bool {
  every position, backup in backups {
    if backup.base is some(base) { base < position }
  }
}

pub fn Catalog.place_volumes(edit self, listed: Register) {
  @sites = Sites.new(listed, @volumes, @files)
}

// Returns the last backup that had been taken by the end of `date`.
pub fn Catalog.backup_on(self, date: Date) -> Size? {
  claim (result is none) == every backup in @backups { time.date(backup.taken) > date }
  claim if result is some(chosen) {
    time.date(@backups[chosen].taken) <= date and every other, backup in @backups {
      if time.date(backup.taken) <= date {
        backup.taken <= @backups[chosen].taken and other <= chosen
      }
    }
  }

  @backups.find_last_where(backup => time.date(backup.taken) <= date)
}

pub fn Catalog.volume_name(self, volume: Volume) -> Str { @volumes[Int(volume)] }

pub fn Catalog.volume_names(self, volumes: [Volume]) -> Text {
  volumes.map(volume => @volume_name(volume)).join(", ")
}

pub fn Catalog.has_register(self) -> Bool { @sites is not none }

pub fn Catalog.site_count(self) -> Size { @sites?.all.size else 0 }

pub fn Catalog.site(self, position: Size) -> read Site {
  known = @sites else panic("there are sites only if there's a register")
  known.all[position]
}

pub fn Catalog.site_names(self, positions: [Size]) -> Text {
  positions.map(position => @site(position).name).join(", ")
}

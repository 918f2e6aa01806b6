// Where each volume is kept, by the register.
import ./catalog { File, Volume }
import ./piece_index { PieceIndex }
import ./register { Entry, Register }

// The volumes are in the order of their names.
pub data Site { name: Text, volumes: List<Volume> }

pub fn Site.is_all_marked(self, unavailable: Set<Volume>) -> Bool {
  @volumes.all(volume => unavailable.has(volume))
}

// Returns the marks with all of this site's added.
pub fn Site.added_to(self, take unavailable: Set<Volume>) -> Set<Volume> {
  claim every volume: Volume {
    result.has(volume) == ((old unavailable).has(volume) or @volumes.has(volume))
  }

  unavailable.extend(@volumes)
  unavailable
}

// `all` has the sites that have a volume, in the order first named. `places` has each volume's
// position in it.
pub type Sites {
  pub readonly all: List<Site>,
  pub readonly places: List<Size>,
  pub readonly marked_at_start: Set<Volume>,
  pub readonly index: PieceIndex,
}
  // A site lists just the volumes that are placed at it, so marking it leaves none of them out.
  claim every place in @places { place < @all.size }
  claim every position, site in @all {
    every volume: Volume {
      site.volumes.has(volume) == (@places.get(Int(volume)) == position)
    }
  }

pub type Misfit = no_site(volume: Text) | no_volume(entry: Text) | no_match(entry: Text)

pub Misfit is Shown {
  fn text(self) -> LogLine {
    match self {
      :no_site(volume) => "the volume {volume} has no site"
      :no_volume(entry) => "the site entry {entry} names no volume"
      :no_match(entry) => "the unavailable entry {entry} matches no volume"
    }
  }
}

// `volumes` has the catalog's names, which are in order.
pub fn Sites.new(listed: Register, volumes: [Text], files: [File]) -> Sites {
  claim if succeeds {
    result.places.size == volumes.size and piece_index.describes(result.index, files)
  }

  // An entry with no star names a volume.
  claim if succeeds {
    every entry, _ in listed.entries { entry.is_beginning or volumes.has(entry.text) }
  }

  // Each volume is at the site that the register gives it.
  claim if succeeds {
    every number, name in volumes {
      listed.site_of(name) is some(site)
        and result.all[result.places[number]].name == listed.sites.key_at(site)
    }
  }

  check_names(listed, volumes)
  named = volumes.map(name => listed.site_of(name) else fail Misfit.no_site(name))
  used = Set.of(named).into_list().sorted()
  places: List<Size> = named.map(site => used.partition_point(other => other < site))
  var all = used.map(site => Site { name: listed.sites.key_at(site), volumes: [] })
  for number, place in places { all[place].volumes.push(Volume(number)) }

  marked_at_start = matching(listed.unavailable, volumes)
  Sites { all, places, marked_at_start, index: PieceIndex.new(files) }
}

pub fn Sites.place_of(self, volume: Volume) -> Size { @places[Int(volume)] }

// A mistyped name would leave the volume that it meant at the site of some other entry.
fn check_names(listed: Register, volumes: [Text]) {
  for entry, _ in listed.entries {
    if entry.is_beginning { continue }
    first = volumes.partition_point(name => name < entry.text)
    if volumes.get(first) != entry.text { fail Misfit.no_volume(entry.text) }
  }
}

fn matching(entries: [Entry], volumes: [Text]) -> Set<Volume> {
  var found = Set<Volume>()
  for entry in entries {
    first = volumes.partition_point(name => name < entry.text)
    count = volumes[first..].partition_point(name => entry.matches(name))
    if count == 0 { fail Misfit.no_match(entry.written()) }
    for number in first..first + count { found.add(Volume(number)) }
  }

  found
}

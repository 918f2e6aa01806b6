// Decides which sites a recoverable file can't do without.
import ./catalog { Catalog, Version, Volume }
import ./recovery { Fate, Source, fate_of, is_lost, is_whole }
import ./sites { Sites }

// Returns the positions of the sites that a file depends on, in order. `fate` is the file's with
// these marks. Only a site that has a piece of the copy in use can be one, so the time that this
// takes doesn't grow with the number of sites.
pub fn needed_sites(
  records: Catalog,
  number: Size,
  fate: Fate,
  unavailable: Set<Volume>,
) -> List<Size> {
  require number < records.files.size

  // The two lemmas below say what this means to the user.
  claim fate is :recoverable(_) or result.is_empty()
  claim if records.sites is some(placed)
      and fate is :recoverable(used)
      and records.files[number].versions.get(used.version) is some(version)
      and version.copies.get(used.stored) is some(stored)
      and is_whole(stored.pieces, unavailable) {
    every site: Size {
      result.has(site) == is_lost_without(version, site, unavailable, placed)
    }
  }

  known = records.sites else return []
  :recoverable(source) = fate else return []
  spec versions = records.files[number].versions
  candidates = sites_of_copy(known, number, source)
  var needed = List<Size>()
  for at, site in candidates {
    invariant if versions.get(source.version) is some(version) {
      every other: Size {
        needed.has(other)
          == (candidates[..at].has(other) and is_lost_without(version, other, unavailable, known))
      }
    }

    if needs_site(records, number, source.version, site, unavailable) { needed.push(site) }
  }

  needed
}

// The files that are said to depend on a site are exactly those that marking it would newly lose.
pub proof fn marking_loses_its_dependents(
  records: Catalog,
  number: Size,
  backup: Size,
  unavailable: Set<Volume>,
  site: Size,
) {
  require number < records.files.size and site < records.site_count()

  spec file = records.files[number]
  claim if fate_of(file, backup, unavailable) returns fate
      and needed_sites(records, number, fate, unavailable) returns needed
      and records.site(site).added_to(unavailable) returns marks
      and fate_of(file, backup, marks) returns later {
    needed.has(site) == (fate is :recoverable(_) and later is :lost(_, _))
  }
}

// A file that's called safe is still recoverable after any more volumes at one site are marked.
pub proof fn safe_file_outlasts_a_site(
  records: Catalog,
  number: Size,
  backup: Size,
  unavailable: Set<Volume>,
  site: Size,
  marks: Set<Volume>,
) {
  require number < records.files.size
  require records.sites is some(known)
    and every volume in marks { is_cut_off(volume, site, unavailable, known) }

  spec file = records.files[number]
  claim if fate_of(file, backup, unavailable) returns fate
      and needed_sites(records, number, fate, unavailable) returns needed
      and fate_of(file, backup, marks) returns later {
    if fate is :recoverable(_) and needed.is_empty() { later is :recoverable(_) }
  }

  if records.sites is some(known)
      and fate_of(file, backup, unavailable) returns fate
      and fate is :recoverable(source) {
    version = file.versions[source.version]
    prove if is_lost(version, marks) { is_lost_without(version, site, unavailable, known) }
  }
}

spec fn is_cut_off(volume: Volume, site: Size, unavailable: Set<Volume>, known: Sites) -> Bool {
  unavailable.has(volume) or known.places.get(Int(volume)) == site
}

spec fn is_lost_without(
  version: Version,
  site: Size,
  unavailable: Set<Volume>,
  known: Sites,
) -> Bool {
  every stored in version.copies {
    any volume in stored.pieces { is_cut_off(volume, site, unavailable, known) }
  }
}

fn sites_of_copy(known: Sites, number: Size, source: Source) -> List<Size> {
  spec pieces =
    known.index.pieces_of(known.index.copies_of(number, source.version).0 + source.stored)
  claim every site: Size {
    result.has(site) == any volume in pieces { known.places.get(Int(volume)) == site }
  }

  (first, _) = known.index.copies_of(number, source.version)
  var found = known.index.pieces_of(first + source.stored).map(volume => known.place_of(volume))
  found.sort()
  found.dedup()
  found
}

// Whether every copy of the version that can be read has a piece at this site.
fn needs_site(
  records: Catalog,
  number: Size,
  version: Size,
  site: Size,
  unavailable: Set<Volume>,
) -> Bool {
  proved require number < records.files.size
  spec versions = records.files[number].versions
  claim if records.sites is some(placed) and versions.get(version) is some(listed) {
    result == is_lost_without(listed, site, unavailable, placed)
  }

  known = records.sites else return false
  (first, end) = known.index.copies_of(number, version)
  for at in 0..end - first {
    pieces = known.index.pieces_of(first + at)
    if not pieces.any(volume => known.place_of(volume) == site or unavailable.has(volume)) {
      return false
    }
  }

  true
}

// Decides which sites a recoverable file can't do without.
import ./catalog { File, Version, Volume }
import ./recovery { Fate, is_readable, pieces_of }
import ./sites { Sites }

// Returns the positions of the sites that the file depends on, in order. `fate` is the file's with
// these marks. Only a site that has a piece of the copy in use can be one, so the time that this
// takes doesn't grow with the number of sites.
pub fn needed_sites(file: File, fate: Fate, unavailable: Set<Volume>, known: Sites) -> List<Size> {
  :recoverable(source) = fate else return []
  var needed = pieces_of(file, source).map(volume => known.place_of(volume))
  needed.sort()
  needed.dedup()
  needed.retain(site => needs_site(file.versions[source.version], site, unavailable, known))
  needed
}

// Whether every copy that can be read has a piece at this site.
fn needs_site(version: Version, site: Size, unavailable: Set<Volume>, known: Sites) -> Bool {
  version.copies.all(stored => {
    stored.pieces.any(volume => known.place_of(volume) == site)
      or not is_readable(stored, unavailable)
  })
}

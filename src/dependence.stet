// Decides which sites a recoverable file can't do without.
import ./catalog { Catalog, Volume }
import ./recovery { Fate }
import ./sites { Sites }

// Returns the positions of the sites that a file depends on, in order. `fate` is the file's with
// these marks. Only a site that has a piece of the copy in use can be one, so the time that this
// takes doesn't grow with the number of sites.
pub fn needed_sites(
  records: Catalog,
  file: Size,
  fate: Fate,
  unavailable: Set<Volume>,
) -> List<Size> {
  known = records.sites else return []
  :recoverable(source) = fate else return []
  (first, end) = known.index.copies_of(file, source.version)
  var needed = known.index.pieces_of(first + source.stored).map(volume => known.place_of(volume))
  needed.sort()
  needed.dedup()
  needed.retain(site => every stored in first..end {
    is_unreadable_without(site, known.index.pieces_of(stored), unavailable, known)
  })

  needed
}

fn is_unreadable_without(
  site: Size,
  pieces: [Volume],
  unavailable: Set<Volume>,
  known: Sites,
) -> Bool {
  pieces.any(volume => known.place_of(volume) == site or unavailable.has(volume))
}

// The wording that's the same on the screen and in print.
import ./catalog { Catalog, File, Version, Volume }
import ./recovery { Source, pieces_of }
import ./report_line { Line }
import ./stamp

// Names the sites that are wholly marked, and then the other marked volumes.
pub fn marks_text(unavailable: Set<Volume>, records: Catalog) -> Text {
  var names = List<Text>(), others = unavailable.keys()
  if records.sites is some(known) {
    is_gone = known.all.map(site => site.is_all_marked(unavailable))
    for position, site in known.all {
      if is_gone[position] { names.push("all of {site.name}") }
    }

    others.retain(volume => not is_gone[known.place_of(volume)])
  }

  if not others.is_empty() { names.push(records.volume_names(others.sorted())) }
  names.join(", ")
}

pub fn loss_text(
  version: Version,
  backup: Size,
  unavailable: Set<Volume>,
  records: Catalog,
) -> Text {
  missing = records.volume_names(recovery.missing_volumes(version, backup, unavailable))
  "{stamp.format(version.content.modified)}  lost without {missing}"
}

// Whether an older version is offered with the marks as they are, or only if a site were lost too.
pub table Offer | words: Str {
  actual        | "offered"
  possible      | "would be offered"
}

pub fn offer_line(offer: Offer, file: File, older: Source, records: Catalog) -> Line {
  claim result.older_date == file.versions[older.version].content.modified
  claim result.words.ends_with(records.volume_names(pieces_of(file, older)))

  volumes = records.volume_names(pieces_of(file, older))
  Line {
    older_date: file.versions[older.version].content.modified,
    words: "older version, {offer.words} from {volumes}",
  }
}

// Works out which of a folder's files depend on each site, and words that as a report to print.
import printf
import ./catalog { Catalog, File }
import ./dependence { needed_sites }
import ./plan { Request, path_line }
import ./recovery { Source, fate_of, pieces_of }
import ./sites { Site }
import ./stamp

// `dependents` has a list for each site, with the positions of the files that depend on it.
data Survey { held: Int = 0, recoverable: Int = 0, safe: Int = 0, dependents: List<List<Size>> }

fn survey_of(records: Catalog, request: Request) -> Survey {
  var survey = Survey { dependents: List.filled(records.site_count(), List<Size>()) }
  for number, file in records.files {
    if not file.path.starts_with(request.folder) { continue }
    fate = fate_of(file, request.backup, request.unavailable)
    if fate is not :absent { survey.held += 1 }
    if fate is not :recoverable(_) { continue }

    survey.recoverable += 1
    needed = needed_sites(records, number, fate, request.unavailable)
    if needed.is_empty() { survey.safe += 1 }
    for site in needed { survey.dependents[site].push(number) }
  }

  survey
}

// Returns the lines to print. Names come from the folder, so their control characters are replaced.
pub fn report_for(records: Catalog, request: Request) -> List<Text> {
  survey = survey_of(records, request)
  var lines = plan.heading("Sites for", request, survey.recoverable, survey.held, records)
  total = survey.held.with_noun("file")
  lines.push("Safe from the loss of any one site: {survey.safe.with_commas()} of {total}")
  for position, dependents in survey.dependents {
    add_site(edit lines, records.site(position), dependents, request, records)
  }

  lines.map(line => printf.replace_control_chars(line))
}

fn add_site(
  edit lines: List<Text>,
  site: Site,
  dependents: [Size],
  request: Request,
  records: Catalog,
) {
  if dependents.is_empty() { return }
  lines.append(["", "Depending on {site.name} ({dependents.size.with_commas()}):"])
  without_site = site.added_to(request.unavailable)
  for number in dependents {
    file = records.files[number]
    lines.push(path_line(file))
    if fate_of(file, request.backup, without_site) is :lost(_, some(older)) {
      lines.push(would_offer_line(file, older, records))
    }
  }
}

// The date comes first, so that a narrow screen can't cut it off and leave the offer.
fn would_offer_line(file: File, older: Source, records: Catalog) -> Text {
  modified = stamp.format(file.versions[older.version].content.modified)
  volumes = records.volume_names(pieces_of(file, older))
  "    {modified}  older version, would be offered from {volumes}"
}

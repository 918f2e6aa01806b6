// Works out which of a folder's files depend on each site, and words that as a report to print.
import ./catalog { Catalog, File }
import ./dependence { needed_sites }
import ./left_out
import ./recovery { fate_of }
import ./report { Request, path_line }
import ./report_line { Line, part_heading }
import ./sites { Site }
import ./wording { offer_line }

// `dependents` has a list for each site, with the positions of the files that depend on it.
data Survey { held: Int = 0, recoverable: Int = 0, safe: Int = 0, dependents: List<List<Size>> }

spec fn is_inside(records: Catalog, number: Size, request: Request) -> Bool {
  records.files.get(number) is some(file) and file.path.starts_with(request.folder)
}

// This and `is_safe` are only for the claims below.
fn needed_by(records: Catalog, number: Size, request: Request) -> List<Size> {
  fate = fate_of(records.files[number], request.backup, request.unavailable)
  needed_sites(records, number, fate, request.unavailable)
}

fn is_safe(records: Catalog, number: Size, request: Request) -> Bool {
  fate_of(records.files[number], request.backup, request.unavailable) is :recoverable(_)
    and needed_by(records, number, request).is_empty()
}

fn survey_of(records: Catalog, request: Request) -> Survey {
  // A site has just those of the folder's files that depend on it.
  claim result.dependents.size == records.site_count()
  claim every site, dependents in result.dependents {
    every number in dependents {
      number < records.files.size
        and is_inside(records, number, request)
        and needed_by(records, number, request).has(site)
    }
  }

  claim every site, dependents in result.dependents {
    every number in 0..records.files.size {
      if is_inside(records, number, request) and needed_by(records, number, request).has(site) {
        dependents.has(number)
      }
    }
  }

  // A file is counted as safe only if it's recoverable and depends on no site.
  claim result.safe == range_list(0, records.files.size)
    .count(number => is_inside(records, number, request) and is_safe(records, number, request))

  var survey = Survey { dependents: List.filled(records.site_count(), List<Size>()) }
  for number, file in records.files {
    if not file.path.starts_with(request.folder) { continue }
    fate = fate_of(file, request.backup, request.unavailable)
    if fate is not :absent { survey.held += 1 }
    if fate is not :recoverable(_) { continue }

    survey.recoverable += 1
    needed = needed_sites(records, number, fate, request.unavailable)
    if needed.is_empty() { survey.safe += 1 }
    for site in needed { survey.dependents[site].push(number) }
  }

  survey
}

pub fn report_for(records: Catalog, request: Request) -> List<Line> {
  // Each file that's left out has a line.
  claim every number in left_out.files_in(records, request.folder, request.backup) {
    result.has(path_line(records.files[number]))
  }

  survey = survey_of(records, request)
  var lines = List<Line>()
  for position, dependents in survey.dependents {
    add_site(edit lines, records.site(position), dependents, request, records)
  }

  var top = report.top_lines("Sites for", request, survey.recoverable, survey.held, records)
  safe = "{survey.safe.with_commas()} of {survey.held.with_noun("file")}"
  top.push(Line { words: "Safe from the loss of any one site: {safe}" })
  report.assemble(top, lines, request, records)
}

fn add_site(
  edit lines: List<Line>,
  site: Site,
  dependents: [Size],
  request: Request,
  records: Catalog,
) {
  // Each file that depends on the site has a line, and so does what would be offered for it.
  claim every number in dependents {
    lines[(old lines).size..].has(path_line(records.files[number]))
  }

  claim every number in dependents {
    file = records.files[number]
    if fate_of(file, request.backup, site.added_to(request.unavailable)) is :lost(_, some(older)) {
      lines[(old lines).size..].has(offer_line(:possible, file, older, records).at_depth(2))
    }
  }

  if dependents.is_empty() { return }
  lines.append(part_heading("Depending on {site.name}", dependents.size))
  without_site = site.added_to(request.unavailable)
  for number in dependents {
    file = records.files[number]
    lines.push(path_line(file))
    if fate_of(file, request.backup, without_site) is :lost(_, some(older)) {
      lines.push(offer_line(:possible, file, older, records).at_depth(2))
    }
  }
}

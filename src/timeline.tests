// What one listing says about the file. A complete listing says `gone` by leaving it out.
type Report = stored(version: Size) | gone | unchanged_since(backup: Size)

fn timeline_of(reports: [Report]) -> Timeline {
  var bases = List<Size?>(), mentions = List<Mention>()
  for backup, report in reports {
    bases.push(if report is :unchanged_since(base) { base } else { none })
    if report is :stored(version) { mentions.push(Mention { backup, version }) }
  }

  Timeline.new(Bases.new(bases), mentions)
}

fn held(reports: [Report]) -> List<Size?> {
  timeline = timeline_of(reports)
  List.filled_by(reports.size, backup => timeline.version_at(backup))
}

test "a file is absent until it's stored, and then carries over" {
  expect held([:gone, :unchanged_since(0), :stored(0), :unchanged_since(2), :stored(1)])
    == [none, none, 0, 0, 1]
}

test "a deleted file stays deleted until it's stored again" {
  expect held([:stored(0), :gone, :unchanged_since(1), :stored(1)]) == [0, none, none, 1]
}

test "a backup builds on the one that it names, and not on the one before it" {
  expect held([:stored(0), :stored(1), :unchanged_since(0), :unchanged_since(1)]) == [0, 1, 0, 1]
}

test "building on a backup from before a deletion doesn't bring the file back" {
  expect held([:stored(0), :gone, :unchanged_since(0)]) == [0, none, none]
  expect held([:stored(0), :gone, :stored(1), :unchanged_since(0)]) == [0, none, 1, none]
}

test "once a deleted version is stored again, a backup from before the deletion can be built on" {
  expect held([:stored(0), :gone, :stored(0), :stored(1), :unchanged_since(0)])
    == [0, none, 0, 1, 0]
  expect held([:stored(0), :gone, :stored(0), :gone, :unchanged_since(0)])
    == [0, none, 0, none, none]
}

test "a version that's stored again doesn't begin a new span" {
  timeline = timeline_of([:gone, :stored(0), :stored(0), :gone, :gone])
  expect timeline.spans == [Span { start: 1, version: 0 }, Span { start: 3, version: none }]
}

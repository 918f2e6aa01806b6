test "a search that skips finds the same break as one that doesn't" (choices: [u8?; 12]) {
  bases: List<Size?> = List.filled_by(choices.size, backup => {
    if backup > 0 and choices[backup] is some(choice) { Size(choice % backup) } else { none }
  })

  indexed = Bases.new(bases)
  for from in 0..=bases.size {
    for earliest in 0..from {
      first = bases[from..].find_where(base => (base else -1) < earliest)
      expect indexed.next_break(from, earliest) == from + (first else (bases.size - from))
    }
  }
}

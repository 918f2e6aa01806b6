pub fn texts(lines: [Line]) -> List<Text> { lines.map(line => line.text()) }

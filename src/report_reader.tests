// Reads the report's tables back, for the tests of the report and of the command.

// Reads a section's table as a person would, by the headings. Each row maps them to its cells.
pub fn rows_under(section: Str, report: Str) -> List<Map<Text, Text>> {
  lines = report.lines()
  start = lines.find_where(line => line.starts_with(section)) else panic("it has that section")
  headings = cells_in(lines[start + 1])
  var rows = List<Map<Text, Text>>()
  for line in lines[start + 2..] {
    cells = cells_in(line)
    if cells.size < 2 { break }
    expect cells.size == headings.size
    rows.push(Map.of_pairs(List.filled_by(cells.size, at => (headings[at], cells[at]))))
  }

  rows
}

pub fn cells_in(line: Str) -> List<Text> {
  line.split_text("  ").filter(cell => not cell.is_blank()).map(cell => Text(cell.trim()))
}

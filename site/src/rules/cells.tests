type Piece = letter | figure | space | comma | quote | line_break | accent
type Cell = List<Piece> where it.size <= 4
type Cells = List<Cell> where 2 <= it.size <= 3

table spelled(piece: Piece) -> Str {
  :letter     => "a"
  :figure     => "4"
  :space      => " "
  :comma      => ","
  :quote      => "\""
  :line_break => "\n"
  :accent     => "é"
}

test "properly quoted cells are read as they were written, whatever is stray above them" (
  rows: List<Cells>,
) {
  written: List<Row> = rows.map(row => row.map(cell => cell.map(piece => spelled(piece)).join("")))
  var writer = csv.Writer.for_programs(',', line_ending: :lf)
  for row in written { writer.write_row(row) }
  text = "Slab 8\" thick\n{writer.take_text().trim_suffix("\n")}"
  expect rows_around_strays(text, ',')[1..].filter(row => row != [""]) == written
}

test "no text makes it panic" (before: Text, after: Text) {
  expect rows_of("{before}\"{after}").all(row => row.size > 0)
}

test "a quoted note keeps the lines that are in it, unless it ends as an inch mark would" {
  opening = "2027-01-04 07:00,4,\"copied\n2027-01-04 08:00,"
  expect rows_of("{opening}{each("90", "90,ok")}\"").size == 1
  expect rows_of("{opening}5,at 4\"") == [["2027-01-04"], ["2027-01-04 08:00", "5", "at 4\""]]
}

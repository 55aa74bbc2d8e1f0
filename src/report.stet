// The tables that go with the shrunk scripts.
import csv
import unicode
import ./shrink { Shrunk }

// `name` is a file's path below --out.
pub data Row { name: Str, shrunk: read Shrunk }

table Column {
  before
  comments
  spacing
  docstrings
  names
  literals
  after
}

fn Column.bytes(self, shrunk: Shrunk) -> Int {
  match self {
    :before => shrunk.original_size
    :comments => shrunk.savings.comments
    :spacing => shrunk.savings.spacing
    :docstrings => shrunk.savings.docstrings
    :names => shrunk.savings.names
    :literals => shrunk.savings.literals
    :after => shrunk.bytes.size
  }
}

// Has a row for each file, with its size before and after, and the bytes that each step saved.
pub fn savings(rows: [Row], drops_docstrings: Bool) -> Text {
  columns = Column.all.filter(column => drops_docstrings or column != :docstrings)
  var lines: List<List<Text>> = [cells("script", columns, column => column.name)]
  for row in rows {
    lines.push(cells(row.name, columns, column => "{column.bytes(row.shrunk)}"))
  }

  if rows.size > 1 {
    lines.push(cells("total", columns, column => "{rows.sum(row => column.bytes(row.shrunk))}"))
  }

  alignments = [unicode.Align.left] + columns.map(_ => unicode.Align.right)
  unicode.format_table(lines, alignments)
}

fn cells(label: Str, columns: [Column], cell: fn(Column) -> Text) -> List<Text> {
  var line: List<Text> = [label]
  for column in columns { line.push(cell(column)) }
  line
}

// Lists the original of each short name, as CSV.
pub fn original_names(shrunk: Shrunk) -> Text {
  var writer = csv.Writer.for_programs(',', line_ending: :lf)
  writer.write_row(["scope", "line", "name", "original"])
  for each in shrunk.short_names {
    writer.write_row([each.scope, "{each.line}", each.name, each.original])
  }

  writer.take_text()
}

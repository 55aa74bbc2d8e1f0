// The tables that go with the shrunk scripts.
import csv
import unicode
import ./shrink { Shrunk }

pub data Output {
  name: Text,   // its path below --out
  shown: Text,  // how a message names its original
  is_script: Bool,
  original_mode: Int,
  revealing_line: Size?,  // where its original stopped all renaming in the run
  reading_line: Size?,    // where it stopped docstrings from being dropped
  shrunk: Shrunk,
}

table Column {
  before
  comments
  spacing
  docstrings
  names
  literals
  after
}

fn Column.bytes(self, shrunk: Shrunk) -> Int {
  match self {
    :before => shrunk.original_size
    :comments => shrunk.savings.comments
    :spacing => shrunk.savings.spacing
    :docstrings => shrunk.savings.docstrings
    :names => shrunk.savings.names
    :literals => shrunk.savings.literals
    :after => shrunk.bytes.size
  }
}

// Has a row for each file, with its size before and after, and the bytes that each step saved.
pub fn savings(outputs: [Output], drops_docstrings: Bool) -> Text {
  columns = Column.all.filter(column => drops_docstrings or column != :docstrings)
  var rows: List<List<Text>> = [row("script", columns, column => column.name)]
  for output in outputs {
    rows.push(row(output.name, columns, column => "{column.bytes(output.shrunk)}"))
  }

  if outputs.size > 1 {
    rows.push(
      row("total", columns, column => "{outputs.sum(output => column.bytes(output.shrunk))}")
    )
  }

  alignments = [unicode.Align.left] + columns.map(_ => unicode.Align.right)
  unicode.format_table(rows, alignments)
}

fn row(label: Str, columns: [Column], cell: fn(Column) -> Text) -> List<Text> {
  var cells: List<Text> = [label]
  for column in columns { cells.push(cell(column)) }
  cells
}

// Lists the original of each short name, as CSV.
pub fn original_names(shrunk: Shrunk) -> Text {
  var writer = csv.Writer.for_programs(',', line_ending: :lf)
  writer.write_row(["scope", "line", "name", "original"])
  for each in shrunk.short_names {
    writer.write_row([each.scope, "{each.line}", each.name, each.original])
  }

  writer.take_text()
}

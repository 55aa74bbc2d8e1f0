// What's to be saved for each file that was read.
import ./inputs { File }
import ./run { Run }
import ./scripts { Draft }
import ./shrink { Shrunk }

pub data Output { file: read File, shrunk: Shrunk }

pub fn Output.of(file: File, drafts: [Draft], run: Run) -> Output {
  from file
  claim if succeeds { identical(result.file, file) }
  claim if succeeds and file.content is :other(bytes) { result.shrunk.bytes == bytes }

  shrunk = match file.content {
    :script(at) => shrink.shrink(drafts[at], run)
    :other(bytes) => shrink.unchanged(bytes)
  }

  Output { file, shrunk }
}

// Only a script has a table.
pub fn Output.table_name(self) -> Text { "{@file.name}.names.csv" }

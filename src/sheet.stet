// Reads the rows of a CSV file as records, and says which line a mistake is on.
import csv

pub data Mistake { line: Int, message: Text }

// Columns are found by name, so a union can keep others beside them, such as notes.
pub fn each_row<T: csv.Csv + Owned>(text: Str, handle: fn(T, Int) fails Mistake) {
  {
    var reader = csv.named_reader(text, ',')
    while reader.next() {
      handle(reader.decode<T>(csv.RecordOptions { trim_cells: true }), reader.line)
    }
  } catch e {
    fail match e {
      csv.ParseError(error) => Mistake { line: error.line, message: "{error.kind.message()}" }
      csv.RecordError(error) => Mistake { line: error.line, message: describe(error) }
      Mistake(mistake) => mistake
    }
  }
}

fn describe(error: csv.RecordError) -> Text {
  hint = if error.hint.is_empty() { "" } else { " ({error.hint})" }
  "{error.column}: {error.message}{hint}"
}

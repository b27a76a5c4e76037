// How the report writes names, numbers and tables.
import big { Nat }
import printf
import system
import ./bulk { Bulk }

// A number that's wider than this sticks out of its column, so that it doesn't widen every row.
const max_column_width = 26

// Shows a path relative to the library's folder if it's inside it, and otherwise in full.
pub fn short_name(library_path: Str, path: Str) -> Text {
  if path == library_path { return "." }
  escaped(path.strip_prefix("{library_path.trim_suffix("/")}/") else path)
}

// Makes a name safe for a terminal, in a way that never shows two names alike.
pub fn escaped(name: Str) -> Text {
  var shown = ""
  for char in name.chars {
    if char == '\\' {
      shown.add(`\\`)
    } else if char.is_unsafe_to_print() {
      for byte in system.raw_name_bytes("{char}") { shown.add("\\x{byte.hex(2)}") }
    } else {
      shown.push_char(char)
    }
  }

  shown
}

pub fn with_commas(number: Nat) -> Text {
  digits = number.decimal()
  var grouped = ""
  for at, digit in digits.char_list() {
    if at > 0 and (digits.size - at) % 3 == 0 { grouped.push(',') }
    grouped.push_char(digit)
  }

  grouped
}

// As in "3 files, 2,048 bytes (2.0 KiB)".
pub fn in_words(bulk: Bulk) -> Text {
  exact = "{with_noun(bulk.files, "file")}, {with_noun(bulk.bytes, "byte")}"
  if bulk.bytes.to_integer().to_int() is some(bytes) and bytes >= 1024 {
    return "{exact} ({printf.format_size(bytes, :binary)})"
  }

  exact
}

pub fn with_noun(number: Nat, noun: Str) -> Text {
  "{with_commas(number)} {noun}{if number.to_u64() == 1 { "" } else { "s" }}"
}

pub data Row { numbers: List<Text>, name: Text }

// Returns a line for each row, with its numbers aligned on the right. The first row is the heading.
pub fn aligned(rows: [Row]) -> List<Text> {
  require rows.size > 0

  var widths = List.filled(rows[0].numbers.size, 0)
  for row in rows {
    for column, number in row.numbers {
      if number.size <= max_column_width { widths[column] = max(widths[column], number.size) }
    }
  }

  rows.map(row => {
    var line = ""
    for column, number in row.numbers { line.add("{number.pad_start(widths[column])}  ") }
    line + row.name
  })
}

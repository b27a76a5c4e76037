// The SIZE of `--fit`.
import big { Nat }

// Each is 1,024 times the one before it, and the first is 1,024 bytes.
const units: List<Text> = ["K", "M", "G", "T"]

pub data FitSize { bytes: Nat }

pub FitSize is Shown {
  fn text(self) -> Text { @bytes.decimal() }
}

pub FitSize is FromText {
  misfit = "must be a whole number of bytes, which may end in K, M, G or T"

  fn read(text: Str) -> FitSize? {
    (digits, power) = match units.find_where(unit => text.ends_with(unit)) {
      some(at) => (text.trim_suffix(units[at]), at + 1)
      none => (text, 0)
    }

    number = try Nat.parse_decimal(digits, max_digits: digits.size)
    FitSize { bytes: number.shl(10 * power) }
  }
}

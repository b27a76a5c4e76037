// An amount of books, in whole numbers of any size.
import big { Nat }

pub data Bulk { files: Nat, bytes: Nat }

// Lets one claim speak of both numbers.
pub type Measure = files | bytes

pub spec fn Bulk.amount(self, measure: Measure) -> Int {
  match measure {
    :files => @files.value()
    :bytes => @bytes.value()
  }
}

pub fn Bulk.zero() -> Bulk { Bulk { files: Nat.zero(), bytes: Nat.zero() } }

pub fn Bulk.of_file(size: u64) -> Bulk {
  Bulk { files: Nat.from_u64(1), bytes: Nat.from_u64(size) }
}

pub fn Bulk.plus(self, other: Bulk) -> Bulk {
  claim every measure: Measure {
    result.amount(measure) == @amount(measure) + other.amount(measure)
  }

  Bulk { files: @files.add(other.files), bytes: @bytes.add(other.bytes) }
}

pub fn Bulk.times(self, copies: Nat) -> Bulk {
  claim every measure: Measure { result.amount(measure) == @amount(measure) * copies.value() }

  Bulk { files: @files.mul(copies), bytes: @bytes.mul(copies) }
}

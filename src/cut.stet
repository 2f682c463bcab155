// A length to cut. This is the only place where allowances are added, and a finished length is
// never stored, so there's nothing to add them to a second time.
import ./measure { Mm }

pub data Cut {
  clear: Mm,         // the wood between the joints
  joints: (Mm, Mm),  // the allowance at each end
} where clear > 0

// Returns none if the joints have no room between them.
pub fn Cut.between(clear: Mm, joints: (Mm, Mm)) -> Cut? {
  if clear > 0 { Cut { clear, joints } } else { none }
}

pub fn Cut.length(self) -> Mm {
  claim result == @clear + @joints.0 + @joints.1

  @clear + @allowance()
}

pub fn Cut.allowance(self) -> Mm { @joints.0 + @joints.1 }

// Counts degrees of kinship.
import json { Json }

// The Roman method adds up the generations on both sides of the common ancestor, as the 1983 Code
// of Canon Law does. The Germanic method counts only the longer side, as the 1917 Code did.
pub type Method = roman | germanic
pub Method is Json

// In the direct line, one relative descends from the other.
pub type Line = direct | collateral
pub Line is Json

// How many generations two relatives are below their common ancestor. It doesn't say which of them
// is the nearer, so nothing that's worked out from it can depend on who was named first.
pub data Distance { nearer: Size, farther: Size } where nearer <= farther

pub fn Distance.new(first: Size, second: Size) -> Distance {
  Distance { nearer: min(first, second), farther: max(first, second) }
}

pub fn Distance.line(self) -> Line {
  if @nearer == 0 { :direct } else { :collateral }
}

pub fn Distance.degree(self, method: Method) -> Int {
  match method {
    :roman => @nearer + @farther
    :germanic => @farther
  }
}

pub proof fn degrees_follow_the_method(first: Size, second: Size) {
  // The Roman method counts both sides, and the Germanic method the longer one.
  claim Distance(first, second).degree(:roman) == first + second
  claim Distance(first, second).degree(:germanic) == max(first, second)

  // The line is direct just when one of the two is the common ancestor.
  claim (Distance(first, second).line() == :direct) == (first == 0 or second == 0)

  // It makes no difference which of them is counted from.
  claim Distance(first, second) == Distance(second, first)
}

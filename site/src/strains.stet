// The five molds, and how they get along.
import json { Json }

// How many minutes a mold takes to cross one patch of ordinary skin.
pub type Pace = Int where 100 <= it <= 400

pub type Family = green | purple | white

pub table Strain | title: Str       | pace: Pace | family: Family {
  verdigris      | "Verdigris"      | 190        | :green
  sulfur         | "Sulfur Moth"    | 165        | :green
  bishop         | "Bishop’s Plush" | 220        | :purple
  ink            | "Midnight Felt"  | 270        | :purple
  veil           | "Widow’s Veil"   | 135        | :white
}

Strain is Json

// Friendship goes by family, so that two rivals never have a friend in common. It would creep up
// the seam between them and fill it.
pub fn are_rivals(a: Strain, b: Strain) -> Bool { a.family != b.family }

// Rivalry is mutual, and no strain is its own rival.
claim every a: Strain {
  every b: Strain { are_rivals(a, b) == are_rivals(b, a) }
}

claim every strain: Strain { not are_rivals(strain, strain) }

// These are the only friendships, as the help says.
claim every a: Strain {
  every b: Strain {
    are_friends =
      (a, b) is (:verdigris, :sulfur) | (:sulfur, :verdigris) | (:bishop, :ink) | (:ink, :bishop)
    are_rivals(a, b) == (a != b and not are_friends)
  }
}

// Each strain spreads at its own pace.
claim every a: Strain {
  every b: Strain { a == b or a.pace != b.pace }
}

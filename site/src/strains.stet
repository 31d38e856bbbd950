// The five molds, and how they get along.
import json { Json }

// How many minutes a mold takes to cross one patch of ordinary skin.
pub type Pace = Int where 100 <= it <= 400

pub table Strain | title: Str       | pace: Pace {
  verdigris      | "Verdigris"      | 190
  veil           | "Widow’s Veil"   | 135
  bishop         | "Bishop’s Plush" | 220
  ink            | "Midnight Felt"  | 270
  sulfur         | "Sulfur Moth"    | 165
}

Strain is Json

// The strains stand in a circle, in the order above. Each is a friend of the two beside it, and a
// rival of the two across from it.
pub table are_rivals(a: Strain, b: Strain) -> Bool {
  :verdigris | :bishop or :ink       => true
  :veil      | :ink or :sulfur       => true
  :bishop    | :sulfur or :verdigris => true
  :ink       | :verdigris or :veil   => true
  :sulfur    | :veil or :bishop      => true
  _          | _                     => false
}

// Rivalry is mutual, and no strain is its own rival.
claim every a: Strain {
  every b: Strain { are_rivals(a, b) == are_rivals(b, a) }
}

claim every strain: Strain { not are_rivals(strain, strain) }

// Each strain spreads at its own pace.
claim every a: Strain {
  every b: Strain { a == b or a.pace != b.pace }
}

expect Strain.all.all(a => Strain.all.count(b => are_rivals(a, b)) == 2)

// What a tester says about themselves, which is all that decides the places that they may take.

// `cook` is how a sentence refers to someone who has that stove.
pub table Stove | label: Str  | cook: Str               | hint: Str {
  gas           | "Gas"       | "a gas cook"            | "Open flame burners"
  induction     | "Induction" | "an induction cook"     | "Heats only magnetic pans"
  coil          | "Coil"      | "an electric coil cook" | "Raised electric spirals"
  ceramic       | "Ceramic"   | "a ceramic-top cook"    | "Flat glass that glows red"
  wood          | "Wood"      | "a wood stove cook"     | "A wood-fired or cast-iron range"
}

pub table Experience | label: Str  | hint: Str {
  beginner           | "Beginner"  | "I'm new to cooking, and need every step spelled out"
  confident          | "Confident" | "I cook most weeks, and know the usual techniques"
  expert             | "Expert"    | "I've trained, or have cooked seriously for years"
}

pub data Kitchen { stove: Stove, experience: Experience }

pub fn Kitchen.is_beginner(self) -> Bool { @experience == :beginner }

// How far a claim has got.

pub table Stage | label: Str        | tone: Literal {
  cooking       | "To cook"         | "hue-1"
  sent_back     | "Question asked"  | "warning"
  in_review     | "With the editor" | ""
  accepted      | "Accepted"        | "success"
  paid          | "Paid"            | "success"
}

// Only then can a report be sent, or the place be freed.
pub fn Stage.is_testers_turn(self) -> Bool { self is :cooking | :sent_back }

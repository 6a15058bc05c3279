// The two ways in which a request can fail, and their words.
import ./request { Attempts }

// One outline of a request, or its spots. A hole is named by its index.
pub type Part = outline | hole(Size) | spots

Part is Shown {
  fn text(self) -> Text {
    match self {
      :outline => "the outline"
      :hole(index) => "hole {index}"
      :spots => "the set of spots"
    }
  }
}

pub table Reason         | explanation: Str {
  too_few_corners        | "it needs three corners apart from its features"
  odd_corners            | "a right-angled outline needs an even number of corners that turn"
  wrong_kind_for_feature | "its kind can't have one of its features"
  too_many_features      | "it has too few edges for its features"
  box_too_small          | "the box is too small for it"
  too_many_vertices      | "the polygon would have more than 2^44 vertices"
  needle_with_clearance  | "a needle is thinner than any clearance"
}

// The request was refused without trying, so more attempts won't help.
pub data Impossible { part: Part, reason: Reason }

Impossible is Shown {
  fn text(self) -> Text { "{@part} is impossible: {explanation_for(@part, @reason)}" }
}

// The spots count toward the same limit as the vertices.
table explanation_for(part: Part, reason: Reason) -> Str {
  :spots | :too_many_vertices => "the polygon would have more than 2^44 vertices and spots"
  _      | _                  => reason.explanation
}

// No polygon was found, though one may exist. `part` is where the last attempt got stuck.
pub data OutOfAttempts { part: Part, attempts: Attempts }

OutOfAttempts is Shown {
  fn text(self) -> Text {
    "gave up on {@part} after {@attempts.with_noun("attempt", "attempts")}"
  }
}

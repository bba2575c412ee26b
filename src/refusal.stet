// Why something that the user asked for can't be done. A refusal passes up unchanged, to where the
// key or the form is handled, and is shown there.

pub table Refusal | message: Str {
  no_shaft        | "There's no shaft yet. Press s to add one."
  nothing_to_undo | "There's nothing to undo."
  nothing_to_redo | "There's nothing to redo."

  // Changing the design
  name_taken      | "That name is taken."
  plane_taken     | "This shaft already has a gear on that plane."
  no_gear         | "This shaft has no gear on this plane."
  no_clutch       | "This gear is fixed to its shaft, so there's no clutch to engage."
  last_setting    | "A design needs at least one setting."
  too_large       | "The housing would be more than 100 m across."
  too_far         | "A shaft's x or y would be more than 100 m."

  // Moving a shaft
  at_edge         | "That's the edge of the sketchpad."
  no_better_place | "There's no better place for this shaft's gears to mesh."

  // Finding teeth
  no_wanted_ratio | "This setting has no wanted ratio. Press A to give it one."
  no_ratio        | "This setting has no ratio to improve, since it's locked or doesn't drive."
  no_open_set     | "No set is open: each has a kept gear, or another wanted ratio depends on it."
  too_many        | "That's over a million combinations. Press Esc, and keep a gear with k."
}

pub Refusal is Shown {
  fn text(self) -> Text { @message }
}

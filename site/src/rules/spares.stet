// A wheelset on the depot's shelves. It doesn't wear there, so its sizes have no date.
import json { Json }
import ./wheels { Reading, Wheel }

pub data Spare {
  serial: Text,
  left: Reading,
  right: Reading,
  // The made-up spares of a first visit go with the made-up cars, until someone changes them.
  is_example: Bool = false,
}

pub Spare is Json

// The spare's wheel that would go in this position.
pub fn Spare.size_at(self, wheel: Wheel) -> Reading {
  if wheel % 2 == 0 { @left } else { @right }
}

pub table Side | label: Str {
  left         | "Left"
  right        | "Right"
}

// Names for everything that can be edited, so that a page can point to a field.

// A part of the sheet that has a form of its own.
pub type Subject = trip

pub table Field | label: Str     | hint: Str {
  traveler      | "Traveler"     | "Who is making this claim."
  purpose       | "Purpose"      | "What the trip was for."
  advance       | "Cash advance" | "Cash that the employer paid out before the trip."
}

pub data Target { subject: Subject, field: Field }

pub fn Target.new(subject: Subject, field: Field) -> Target { Target { subject, field } }

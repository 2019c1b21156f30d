// What a manager says about a desk. A form shows the message that follows each `where`.

pub type DeskName = Text
  where not it.is_blank() and it.char_count() <= 20, "Give the desk a name of up to 20 characters."

pub type AreaName = Text
  where not it.is_blank() and it.char_count() <= 60, "Name the area, in up to 60 characters."

pub type DeskNote = Text where it.char_count() <= 120, "Keep the note to 120 characters."

pub table Feature | label: Str {
  window          | "Window"
  standing        | "Standing desk"
  quiet           | "Quiet"
  two_monitors    | "Two monitors"
  near_kitchen    | "Near the kitchen"
  step_free       | "Step-free"
}

pub data Details {
  name: DeskName,
  area: AreaName,
  features: List<Feature> = [],
  note: DeskNote = "",
}

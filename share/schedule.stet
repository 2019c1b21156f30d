// What a manager says about a reshuffle, and the phases that it goes through.

pub type Title = Text
  where not it.is_blank() and it.char_count() <= 80, "Enter a title of up to 80 characters."

pub data Schedule { title: Title, closes_at: Moment }

// People rank desks while it's open, and then they move. Only one that's open can be canceled.
pub type Phase = open | moving | finished | canceled

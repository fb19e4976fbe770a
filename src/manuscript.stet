// A paper that's out for review. A form shows the message that follows each `where`.

pub type Reference = Text
  where not it.is_blank() and it.char_count() <= 30, "Enter a reference of up to 30 characters."

pub type Title = Text
  where not it.is_blank() and it.char_count() <= 300, "Enter a title of up to 300 characters."

pub type ReviewCount = Int where 1 <= it <= 9, "Choose from 1 to 9 reviews."

pub data Manuscript {
  reference: Reference,  // The journal's own number for it, such as JFE-2027-014.
  title: Title,
  reviews_needed: ReviewCount,
  author_ids: List<Text>,
  is_closed: Bool = false,
}

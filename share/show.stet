// A show, as its stage manager records it. A form shows the message that follows each `where`.

pub type Title = Text
  where not it.is_blank() and it.char_count() <= 100, "Enter a title of up to 100 characters."

pub type Paragraph = Text where it.char_count() <= 1_000, "Keep this to 1,000 characters."

pub type RunningMinutes = Int where 1 <= it <= 360, "Enter a running time of 1 to 360 minutes."

pub data Details { title: Title, synopsis: Paragraph, minutes: RunningMinutes }

pub data Show { details: Details }

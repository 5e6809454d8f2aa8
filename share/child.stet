// What a family tells us about a child.
import ./limits { Limits }

pub type ChildName = Text
  where not it.is_blank() and it.char_count() <= 40, "Enter a name of up to 40 characters."

pub type WhatHelps = Text where it.char_count() <= 140, "Keep this to 140 characters."

pub data Child { name: ChildName, limits: Limits, what_helps: WhatHelps }

// Whom a guide is asked for. An address has a child's id, or else "all", which no id can be.
pub type Whose = child(id: Text) | together

pub Whose is Shown {
  fn text(self) -> Text {
    match self {
      :child(id) => id
      :together => "all"
    }
  }
}

pub Whose is FromText {
  fn read(text: Str) -> Whose? {
    if text == "all" { Whose.together } else { Whose.child(text) }
  }
}

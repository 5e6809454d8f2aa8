// What a family tells us about a child.
import ./limits { Limits }

pub type ChildName = Text
  where not it.is_blank() and it.char_count() <= 40, "Enter a name of up to 40 characters."

pub type WhatHelps = Text where it.char_count() <= 140, "Keep this to 140 characters."

pub data Child { name: ChildName, limits: Limits, what_helps: WhatHelps }

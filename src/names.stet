// The names that people give to a series and to the things in it.

pub type Name = Text where not it.is_blank() and it.size <= 200, "must have 1 to 200 bytes of text"

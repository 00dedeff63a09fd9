// The park's places, which anyone may see.

// A form shows the message that follows each `where`.
pub type Name = Text
  where not it.is_blank() and it.char_count() <= 60, "Enter a name of up to 60 characters."

pub data District { key id: Text, name: Name }

// Each list is in the order of its names.
pub data Park { districts: List<District> }

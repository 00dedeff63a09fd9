// The park's places, which anyone may see.

// A form shows the message that follows each `where`.
pub type Name = Text
  where not it.is_blank() and it.char_count() <= 60, "Enter a name of up to 60 characters."

pub data District { key id: Text, name: Name }

pub data Camp { key id: Text, name: Name, district_id: Text }

// Each list is in the order of its names.
pub data Park { districts: List<District>, camps: List<Camp> }

pub fn Park.camps_in(self, district_id: Str) -> List<Camp> {
  @camps.filter(camp => camp.district_id == district_id)
}

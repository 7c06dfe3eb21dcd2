// What the crew types about a ranch or a well. A form shows the message that follows each `where`.
import ./report { Depth }

pub type PlaceName = Text
  where not it.is_blank() and it.char_count() <= 80, "Enter a name of up to 80 characters."

pub type Directions = Text where it.char_count() <= 500, "Keep this to 500 characters."

pub data RanchDetails { name: PlaceName, directions: Directions = "" }
pub data WellDetails { name: PlaceName, directions: Directions = "", drilled_depth: Depth? = none }

// What the catalog says about a strain. A form shows the message that follows each `where`.
import json { Json }

pub type Name = Text
  where not it.is_blank() and it.char_count() <= 80, "Enter a name of up to 80 characters."

pub type Line = Text where it.char_count() <= 120, "Keep this to 120 characters."
pub type Notes = Text where it.char_count() <= 1_000, "Keep this to 1,000 characters."
pub type Celsius = Int where coldest <= it <= warmest, "Enter a temperature from 0 to 40 °C."

pub const coldest = 0
pub const warmest = 40

// The shape of the mushrooms, which decides how the strain is drawn.
pub table Habit | label: Str {
  cap           | "Cap and stem"
  shelf         | "Shelves"
  trumpet       | "Thick trumpet"
  cluster       | "Cluster of small caps"
  spines        | "Cushion of spines"
  rosette       | "Rosette"
}

pub table Tint | label: Str {
  brown        | "Brown"
  amber        | "Amber"
  golden       | "Golden"
  pink         | "Pink"
  slate        | "Slate blue"
  cream        | "Cream"
}

pub data Strain {
  name: Name,
  species: Name,
  latin_name: Line = "",
  fruits_from: Celsius,
  fruits_to: Celsius,
  substrate: Line = "",
  notes: Notes = "",
  habit: Habit = :cap,
  tint: Tint = :brown,
} where fruits_from <= fruits_to, "The fruiting range has to go from cooler to warmer."

// Every member may read all of this, and the keeper may set all of it.
pub Strain is Json

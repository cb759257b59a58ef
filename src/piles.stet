// What a driver records about a pile.
import unicode

// A name, a location or a species. Other machines print it, so it has no control characters.
pub type Line = Text where is_line(it), "has to be one line of text, with no space at either end"

// A Line that a driver enters. Line itself can't be this strict, since replicas that were saved
// with a no-break space at the end of one have to stay readable.
pub type TrimmedLine = Line where unicode.trim(it) == it, "can't have a space at either end"

// What a replica files a pile under, and drivers never see. A pile keeps its key for life, while
// its name can change or be shared. Earlier releases used the name that it was added under.
pub type PileKey = distinct Text where is_line(Str(it))

pub type CubicMeters = Decimal(3)
pub type Volume = CubicMeters where it >= 0
pub const largest_volume = CubicMeters.units(Int.max_value())

pub data Pile { location: Line, species: Line, volume: Volume }

fn is_line(text: Str) -> Bool {
  not text.is_empty()
    and not text.starts_with(" ")
    and not text.ends_with(" ")
    and not text.chars.any(char => char.is_unsafe_to_print())
}

expect is_line("Björkvägen km 4") and is_line("x")
expect not is_line(each("", " ", " a", "a ", "a\nb", "a\tb", "\u{1b}[2J"))

// New values for some of a pile's fields.
pub data Patch { location: Line? = none, species: Line? = none, volume: Volume? = none }

pub fn Patch.is_empty(self) -> Bool { self == Patch {} }

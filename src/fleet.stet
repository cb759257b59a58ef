// The machines that keep replicas. Everywhere else, a machine is its position in the fleet.
import unicode
import ./piles { Line }

pub type MachineName = Line
  where not it.contains(" ") and not it.contains(","), "has to be one word, with no comma"

// The names are sorted, so that every machine numbers them alike.
pub data Fleet { names: List<MachineName> }
  where every at in 1..names.size { names[at - 1] < names[at] }

pub table InvalidFleet | message: Str {
  bad_name             | "each machine's name has to be one word"
  repeated_name        | "a machine is listed twice"
}

// Reads names with commas between them, in any order.
pub fn Fleet.parse(text: Str) -> Fleet {
  names = text.split(',').map(name => parse_name(name) else fail InvalidFleet.bad_name)
  if Set.of(names).size < names.size { fail InvalidFleet.repeated_name }
  Fleet { names: names.sorted() }
}

// This knows every kind of space. MachineName can't, since saved fleets have to stay readable.
fn parse_name(text: Str) -> MachineName? {
  name = unicode.trim(text)
  if name.chars.any(char => char.is_space()) { none } else { MachineName.of(name) }
}

expect Fleet.parse("truck, crane,saw").names == ["crane", "saw", "truck"]
expect Fleet.parse(each("", "a,,b", "a,b c", "a,")) fails InvalidFleet.bad_name
expect Fleet.parse("a,b,a") fails InvalidFleet.repeated_name

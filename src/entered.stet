// The values that a driver enters for a pile, and what's wrong with a volume that's refused.
import cli
import ./loads { LoadVolume }
import ./piles { CubicMeters, Patch, Pile, TrimmedLine, Volume, largest_volume }

pub data NewPile {
  location: TrimmedLine,
  species: TrimmedLine,
  volume: EnteredVolume,  // in cubic meters
}

pub data NewValues {
  location: TrimmedLine?,
  species: TrimmedLine?,
  volume: EnteredVolume?,  // in cubic meters
}

pub data NewLoad {
  volume: EnteredLoad,  // in cubic meters
}

pub NewPile is cli.Cli { volume as "--volume N" }
pub NewValues is cli.Cli { volume as "--volume N" }
pub NewLoad is cli.Cli { volume as "--volume N" }

pub fn NewPile.pile(self) -> Pile {
  Pile { location: @location, species: @species, volume: volume_of(@volume) }
}

pub fn NewValues.patch(self) -> Patch {
  Patch { location: @location, species: @species, volume: @volume.map(volume_of) }
}

pub fn NewLoad.size(self) -> LoadVolume { volume_of(@volume) }

pub spec fn NewPile.means(self, pile: Pile) -> Bool {
  pile.location == @location and pile.species == @species and @volume == :fits(pile.volume)
}

pub spec fn NewValues.means(self, patch: Patch) -> Bool {
  patch.location == @location
    and patch.species == @species
    and if patch.volume is some(volume) { @volume == Amount.fits(volume) } else { @volume is none }
}

pub spec fn NewLoad.means(self, size: LoadVolume) -> Bool { @volume == :fits(size) }

// A number, which may be beyond either end of what CubicMeters can hold. An option of that type
// would refuse such a number as if it had too many decimal places.
pub type Amount = fits(CubicMeters) | too_large | too_small

// The message has to write out `largest_volume`, since it can't have a hole.
pub type BoundedAmount = Amount
  where it is not :too_large, "is too large, and can be at most 9223372036854775.807"

pub type EnteredVolume = BoundedAmount
  where it is :fits(volume) and Volume.of(volume) is not none, "can't be negative"

pub type EnteredLoad = BoundedAmount
  where it is :fits(volume) and LoadVolume.of(volume) is not none, "has to be above zero"

fn volume_of(entered: EnteredVolume) -> Volume {
  :fits(volume) = entered else panic("its type says that it fits")
  volume
}

// Each text reads back as the same Amount.
pub Amount is Shown {
  fn text(self) -> Text {
    match self {
      :fits(volume) => volume.text()
      :too_large => "{largest_volume}e1"
      :too_small => "-{largest_volume}e1"
    }
  }
}

pub Amount is FromText {
  misfit = "has to be a number with at most 3 decimal places"

  fn read(text: Str) -> Amount? {
    if CubicMeters.read(text) is some(volume) { return :fits(volume) }
    if text.strip_prefix("-") is some(size) and is_above_largest(size) { return :too_small }
    if is_above_largest(text.trim_prefix("+")) { :too_large } else { none }
  }
}

fn is_above_largest(text: Str) -> Bool {
  largest = Magnitude.read(largest_volume.text()) else panic("it's a number above zero")
  Magnitude.read(text) is some(magnitude) and magnitude > largest
}

// Numbers with equally many whole digits are in the order of their digits.
data Magnitude { whole_digits: i128, significant_digits: Text }
Magnitude is Ordered

// Reads a number that's above zero and has no sign, such as 1.5e30.
fn Magnitude.read(text: Str) -> Magnitude? {
  lowered = text.lower_ascii()
  (mantissa, power) = lowered.cut('e')
  exponent = try (power else "0").to_int()
  (whole, fraction) = mantissa.cut('.')
  digits = whole + (fraction else "")
  significant = digits.trim_chars("0")
  if significant.is_empty() or not digits.bytes.all(digit => digit.is_digit()) { return none }

  Magnitude {
    whole_digits: i128(exponent) + whole.size - digits.skip(0, "0"),
    significant_digits: significant,
  }
}

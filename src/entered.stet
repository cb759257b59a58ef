// Reads the volumes that a driver enters, and says what's wrong with one that's refused.
import ./loads { LoadVolume }
import ./piles { CubicMeters, Volume }

// A number, which may be beyond either end of what CubicMeters can hold.
pub type Amount = fits(CubicMeters) | too_large | too_small

pub type BoundedAmount = Amount
  where it is not :too_large, "is too large, and can be at most 9223372036854775.807"

pub type EnteredVolume = BoundedAmount
  where it is :fits(volume) and volume >= 0, "can't be negative"

pub type EnteredLoad = BoundedAmount
  where it is :fits(volume) and volume > 0, "has to be above zero"

pub fn volume_of(entered: EnteredVolume) -> Volume {
  :fits(volume) = entered else panic("its type says that it fits")
  volume
}

pub fn load_volume_of(entered: EnteredLoad) -> LoadVolume { volume_of(entered) }

// Each text reads back as the same Amount.
pub Amount is Shown {
  fn text(self) -> Text {
    match self {
      :fits(volume) => volume.text()
      :too_large => "1e16"
      :too_small => "-1e16"
    }
  }
}

pub Amount is FromText {
  misfit = "has to be a number with at most 3 decimal places"

  fn read(text: Str) -> Amount? {
    if CubicMeters.read(text) is some(volume) { return :fits(volume) }
    if text.strip_prefix("-") is some(size) and is_above_largest(size) { return :too_small }
    if is_above_largest(text.trim_prefix("+")) { :too_large } else { none }
  }
}

// Returns true if the text is a number with no sign, such as 1.5e30, and is above every volume.
fn is_above_largest(text: Str) -> Bool {
  lowered = text.lower_ascii()
  (mantissa, power) = lowered.cut('e')
  exponent = (power else "0").to_int() else return false
  (whole, fraction) = mantissa.cut('.')
  digits = whole + (fraction else "")
  significant = digits.trim_chars("0")
  if significant.is_empty() or not digits.bytes.all(digit => digit.is_digit()) { return false }

  // Numbers with equally many whole digits are in the order of their digits.
  whole_digits = i128(exponent) + whole.size - digits.skip(0, "0")
  (whole_digits, significant) > (16, "9223372036854775807")
}

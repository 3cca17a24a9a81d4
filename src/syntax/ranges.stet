// Reads a range such as 0..100, and recognizes the ways to mistype one. All dots are judged here.
// A word drops the dots at its end, so `parse` can't see those, and the others look in the text.
import ../problem { Problem }
import ../words { Word }
import ./digits { is_digits, without_sign }

// Each number in a range becomes a name, so a slip such as 0..1000000000 would use up the memory.
pub type RangeEnd = Int where 0 <= it <= 9999

// A range's names have no leading zeros, so "00..59" would have neither "00" nor "05".
fn parse_range_end(digits: Str) -> RangeEnd? {
  number = try digits.parse_digits(10)
  if digits == "{number}" { RangeEnd.of(number) } else { none }
}

// Returns the low and high ends, or none if the word has no two dots in a row.
pub fn parse(word: Word) -> (RangeEnd, RangeEnd)? {
  (first, some(last)) = word.cut_text("..") else return none
  low = parse_range_end(first) else fail Problem.bad_range
  high = parse_range_end(last) else fail Problem.bad_range
  if low > high { fail Problem.bad_range }
  (low, high)
}

// Are there dots after a number that no word keeps? "0.. 100" would pass for a name of two words.
pub fn has_broken_range(entry: Str) -> Bool {
  unspaced = entry.replace(" ", "").replace("…", "...")
  "0123456789".chars.any(digit => unspaced.contains("{digit}.."))
    and not words.split(entry).any(word => word.contains(".."))
}

// Does the text have dots besides those of its ranges? "0% ... 100%" would pass for four words.
pub fn has_stray_dots(text: Str, range_count: Int) -> Bool {
  text.contains("…") or text.count("..") > range_count
}

fn is_unsigned_number(text: Str) -> Bool {
  text.count(".") <= 1 and is_digits(text.replace(".", "").replace(",", ""))
}

// "0-100" would pass for one name.
pub fn is_dashed_range(entry: Str) -> Bool {
  if not (entry.has('-') or entry.contains("–")) { return false }
  name = words.split(entry).join(" ").replace("–", "-")
  (low, some(high)) = without_sign(name).cut('-') else return false
  is_unsigned_number(low.trim()) and is_unsigned_number(without_sign(high.trim()))
}

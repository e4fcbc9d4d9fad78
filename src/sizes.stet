// How sizes are spelled and ordered.
import unicode
import ../share/garments { SizeName }

const lettered: [Str] = [
  "XXS", "XS", "S", "M", "L", "XL", "XXL", "2XL", "XXXL", "3XL", "4XL", "5XL", "6XL",
]

// Keeps "xl" and "XL " from becoming two sizes. It's none if that makes it too long, as ß does by
// becoming SS.
pub fn tidied(size: SizeName) -> SizeName? {
  SizeName.of(unicode.nfc(unicode.upper(unicode.trim(size))))
}

// Sorts from small to large: lettered sizes, then those that start with a number, then the rest.
pub fn order(size: Str) -> (Int, Int, Text) {
  if lettered.find(size) is some(place) { return (0, place, size) }
  digits = size.first_bytes(size.bytes.find_where(byte => not byte.is_digit()) else size.size)
  if digits.to_int() is some(number) { (1, number, size) } else { (2, 0, size) }
}

expect ["XL", "10", "S", "TALL", "9.5", "2XL", "32R", "9"].sorted_by(order)
  == ["S", "XL", "2XL", "9", "9.5", "10", "32R", "TALL"]

// What the store hands out, and how much of it someone may have.

pub table Garment | title: Str | one: Str           | many: Str {
  shirts          | "Shirts"   | "shirt"            | "shirts"
  trousers        | "Trousers" | "pair of trousers" | "pairs of trousers"
  boots           | "Boots"    | "pair of boots"    | "pairs of boots"
}

// Gives "1 shirt" or "2 pairs of boots".
pub fn Garment.counted(self, count: Int) -> Text { count.with_noun(@one, @many) }

// A form shows the message that follows each `where`.
pub type Limit = Int where 0 <= it <= 99, "Enter a number from 0 to 99."

// How many of each garment may be drawn in any twelve months.
pub data Allowance { shirts: Limit, trousers: Limit, boots: Limit }

pub fn Allowance.limit(self, garment: Garment) -> Limit {
  claim if garment == :shirts { result == @shirts }
  claim if garment == :trousers { result == @trousers }
  claim if garment == :boots { result == @boots }

  match garment {
    :shirts => @shirts
    :trousers => @trousers
    :boots => @boots
  }
}

// A size as it's written on the label, such as XL, 32R or 9.5.
pub type SizeName = Text
  where not it.is_blank() and it.char_count() <= 12, "Give a size, in up to 12 characters."

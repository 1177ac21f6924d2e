// How a price may begin with a dollar sign, as a rate's and the shipping charge may. There have to
// be two ways, since a field hands over its text, and the grid reads a cell by its type.
import ./measures { Price, Usd }
import ./rate_cells { price_rule, read_price }
import ./written { read_dollars }

// For a field. Text with no sign is left to its draft, which reads the seller's own language.
pub fn read_with_dollar_sign(text: Str) -> Usd? {
  if text.has('$') { read_dollars(text) } else { none }
}

// For a cell of the grid. With or without the sign, it's read as a pasted price is.
pub data Dollars { price: Price }

pub Dollars is Shown {
  fn text(self) -> Text { @price.text() }
}

pub Dollars is FromText {
  misfit = price_rule

  fn read(text: Str) -> Dollars? { Dollars { price: try read_price(text) } }
}

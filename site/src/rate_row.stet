// A rate as the grid holds it. The grid reads what's typed in a cell by the type of its field.
import fields { Fields }
import ./measures { Price }
import ./postage { Limit, Rate }
import ./rate_cells { price_rule, read_price }

// A price that the grid reads with or without a dollar sign.
data Dollars { price: Price }

pub Dollars is Shown {
  fn text(self) -> Text { @price.text() }
}

pub Dollars is FromText {
  misfit = price_rule

  fn read(text: Str) -> Dollars? { Dollars { price: try read_price(text) } }
}

pub data Row { key id: Int, up_to: Limit, near: Dollars, mid: Dollars, far: Dollars }
pub Row is Fields

pub fn row_for(rate: Rate) -> Row {
  Row {
    id: rate.id,
    up_to: rate.up_to,
    near: Dollars { price: rate.near },
    mid: Dollars { price: rate.mid },
    far: Dollars { price: rate.far },
  }
}

pub fn Row.rate(self) -> Rate {
  Rate { id: @id, up_to: @up_to, near: @near.price, mid: @mid.price, far: @far.price }
}

// A rate as the grid holds it. The grid reads what's typed in a cell by the type of its field.
import fields { Fields }
import ./dollar_sign { Dollars }
import ./postage { Limit, Rate }

pub data Row { key id: Int, up_to: Limit, near: Dollars, mid: Dollars, far: Dollars }
pub Row is Fields

pub fn row_for(rate: Rate) -> Row {
  Row {
    id: rate.id,
    up_to: rate.up_to,
    near: Dollars { price: rate.near },
    mid: Dollars { price: rate.mid },
    far: Dollars { price: rate.far },
  }
}

pub fn Row.rate(self) -> Rate {
  Rate { id: @id, up_to: @up_to, near: @near.price, mid: @mid.price, far: @far.price }
}

// What the cuts of a tree sell for, whichever plan they're in.
import ./trees { CutId, Tree }
import ./weights { Weight }

// A price is per unit of weight, and has a weight's places and limits.
pub type Price = Weight

pub type PriceList { tree: Tree, prices: Map<CutId, Price> = Map() }

pub data PriceError { unknown_cut: Text }

pub PriceError is Shown {
  fn text(self) -> Text { "there is no cut called \"{@unknown_cut}\"" }
}

pub fn PriceList.new(take tree: Tree) -> PriceList { PriceList { tree } }

// Gives a cut its price, in place of any earlier one.
pub fn PriceList.set(edit self, cut: Str, price: Price) fails PriceError {
  id = @tree.find(cut) else fail PriceError { unknown_cut: cut }
  @prices[id] = price
}

pub fn PriceList.price_of(self, cut: Str) -> Price? { @prices.get(try @tree.find(cut)) }

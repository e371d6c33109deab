// What the cuts of a tree sell for, whichever plan they're in.
import unicode
import ./trees { CutId, Tree }
import ./weights { Weight }

// A price is per unit of weight, and has a weight's places and limits.
pub type Price = Weight

pub type PriceList { internal readonly tree: Tree, prices: Map<CutId, Price> = Map() }

pub data PriceError { unknown_cut: Text }

pub PriceError is Shown {
  fn text(self) -> Text { "there is no cut called \"{@unknown_cut}\"" }
}

pub fn PriceList.new(take tree: Tree) -> PriceList {
  claim identical(result.tree, old tree) and every cut: Text { result.price_of(cut) is none }

  PriceList { tree }
}

// Gives a cut its price, in place of any earlier one.
pub fn PriceList.set(edit self, cut: Str, price: Price) fails PriceError {
  claim succeeds == (@tree.find(cut) is not none)
  claim if fails { identical(self, old self) } else { @price_of(cut) == price }

  // No other cut's price changes.
  claim identical(@tree, old @tree)
  claim every other: Text {
    unicode.name_key(other) == unicode.name_key(cut)
      or @price_of(other) == (old self).price_of(other)
  }

  id = @tree.find(cut) else fail PriceError { unknown_cut: cut }
  @prices[id] = price
}

pub fn PriceList.price_of(self, cut: Str) -> Price? { @prices.get(try @tree.find(cut)) }

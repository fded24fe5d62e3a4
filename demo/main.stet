// A grocer suggests what goes with pasta and wine, and asks again after an order is canceled.

import together { Recommender }

fn print_suggestions(shop: Recommender<Text>, basket: [Text]) {
  Console.print("With {basket.join(" and ")}:")
  for suggestion in shop.recommend(basket, limit: 3) {
    Console.print("  {suggestion.item} ({suggestion.score.to_fixed(4)})")
    for support in suggestion.supports {
      counts = support.counts
      Console.print("    in {counts.together} of the {counts.first} baskets with {support.item}")
    }
  }
}

fn main() {
  var shop = Recommender<Text>.new()

  // Everyone takes a bag, and pasta meets soap just once. Neither will be suggested.
  shop.add(["bag", "pasta", "sauce", "cheese"])
  shop.add(["bag", "pasta", "sauce", "cheese"])
  shop.add(["bag", "pasta", "sauce", "soap"])
  shop.add(["bag", "wine", "cheese"])
  shop.add(["bag", "wine", "cheese", "olives"])
  shop.add(["bag", "wine", "olives"])
  shop.add(["bag", "tea", "milk"])
  shop.add(["bag", "tea"])
  shop.add(["bag", "milk"])
  shop.add(["bag", "bread"])
  print_suggestions(shop, ["pasta", "wine"])

  // This leaves wine and olives with one meeting, which is below the minimum.
  shop.remove(["olives", "wine", "bag"])
  Console.print("An order is canceled.")
  print_suggestions(shop, ["pasta", "wine"])
}

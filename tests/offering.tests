// A shop is only suggested what it can offer, and can tell which pairs are believed.

import together { Counts, Suggestion }
import ./shops { pasta_shop }
import ./words { add_times, basket, items, scores, supporters }

test "with nothing withheld, the answer has every similar item" {
  shop = pasta_shop()
  expect scores(shop.recommend(["pasta"]))
    == "sauce 0.5090, basil 0.3137, pesto 0.3137, cheese 0.2388, soap 0.0008"

  answer = shop.recommend(["pasta", "wine"])
  expect items(answer) == "cheese sauce pesto basil soap" and scores(answer[..1]) == "cheese 0.6583"
  expect answer[2].score > answer[3].score and supporters(answer[2]) == "pasta wine"
}

test "a withheld item gives up its place, still supports others, and is back after one release" {
  var shop = pasta_shop()
  shop.withhold("sauce")
  shop.withhold("sauce")
  expect shop.is_withheld("sauce")
  expect scores(shop.recommend(["pasta"], limit: 2)) == "basil 0.3137, pesto 0.3137"

  answer = shop.recommend(["sauce"])
  expect scores(answer) == "pasta 0.5090" and supporters(answer[0]) == "sauce"
  expect answer[0].supports[0].counts
    == Counts { together: 40, first: 40, second: 112, baskets: 1000 }

  shop.release("sauce")
  expect not shop.is_withheld("sauce")
  cart = basket(each("pasta", "pasta wine"))
  expect shop.recommend(cart) == pasta_shop().recommend(cart)
}

// The oil takes the id that the soap had.
test "an item stays withheld as its baskets come and go, and no other item inherits that" {
  var shop = pasta_shop()
  shop.withhold("soap")
  for _ in 0..2 { shop.remove(["pasta", "soap"]) }
  add_times(edit shop, 2, "pasta oil")
  expect scores(shop.recommend(["pasta"])[4..]) == "oil 0.0008"

  add_times(edit shop, 2, "pasta soap")
  expect shop.is_withheld("soap")
  expect items(shop.recommend(["pasta"])) == "sauce basil pesto cheese oil"

  shop.release("soap")
  answer = shop.recommend(["pasta"])
  expect items(answer) == "sauce basil pesto cheese oil soap" and answer[5].score == answer[4].score
}

test "an item that's in no basket can be withheld, which doesn't count it" {
  var shop = pasta_shop()
  shop.withhold("truffle")
  shop.release("milk")
  expect shop.basket_count() == 1000 and shop.count("truffle") == 0
  expect shop.is_withheld("truffle") and not shop.is_withheld("milk")

  add_times(edit shop, 50, "pasta truffle")
  expect items(shop.recommend(["pasta"], limit: 1)) == "sauce"
  shop.release("truffle")
  expect items(shop.recommend(["pasta"], limit: 1)) == "truffle"
}

test "a test reaches an item however far down it is, and affects only its own request" {
  shop = pasta_shop()
  answer = shop.recommend(["pasta"], limit: 1, allow: item => item == "soap")
  expect scores(answer) == "soap 0.0008" and supporters(answer[0]) == "pasta"
  expect shop.recommend(["pasta"], limit: 1, allow: _ => false).is_empty()
  expect items(shop.recommend(["pasta"], limit: 1)) == "sauce"
}

test "a test can't bring back a withheld item, and doesn't apply to supports" {
  var shop = pasta_shop()
  shop.withhold("cheese")
  dismissed = basket("sauce wine")
  answer = shop.recommend(["pasta", "wine"], limit: 2, allow: item => not dismissed.has(item))
  expect items(answer) == "pesto basil" and supporters(answer[0]) == "pasta wine"
}

test "a test works with the caller's own order" {
  var shop = pasta_shop()
  shop.withhold("cheese")
  answer = shop.recommend_with(["pasta"], (a, b) => a > b, allow: item => item != "sauce")
  expect items(answer) == "pesto basil soap"
}

fn beliefs(answer: [Suggestion<Text>]) -> List<Bool> {
  answer.flat_map(suggestion => suggestion.supports.map(support => support.believed))
}

test "each support says whether its pair is believed" {
  shop = pasta_shop()
  expect beliefs(shop.recommend(["pasta"])) == [true, true, true, true, false]

  pesto = shop.recommend(["pasta", "wine"])[2]
  expect pesto.supports.map(it => (it.item, it.believed)) == [("pasta", true), ("wine", false)]
}

test "with believed_only, a pair that isn't believed has no similarity, and keeps its counts" {
  var shop = pasta_shop()
  shop.settings.believed_only = true
  answer = shop.recommend(["pasta", "wine"])
  expect scores(answer) == "cheese 0.6583, sauce 0.5090, basil 0.3137, pesto 0.3137"
  expect answer[2].score == answer[3].score and answer[2..].all(it => supporters(it) == "pasta")
  expect items(shop.recommend_with(["pasta", "wine"], (a, b) => a > b))
    == "cheese sauce pesto basil"
  expect shop.recommend(["soap"]).is_empty()
  expect shop.similarity("pasta", "soap") == 0.0 and shop.count_together("pasta", "soap") == 2
  expect shop.similarity("pasta", "sauce") == pasta_shop().similarity("pasta", "sauce")

  shop.settings.believed_only = false
  expect shop == pasta_shop()
}

test "with a shrinkage of 0, every similar pair is believed" {
  var shop = pasta_shop()
  shop.settings.believed_only = true
  shop.settings.shrinkage = 0
  answer = shop.recommend(["pasta", "wine"])
  expect scores(answer) == "cheese 0.6624, sauce 0.5104, pesto 0.3271, basil 0.3211, soap 0.1119"
  expect not beliefs(answer).has(false)
}

test "with believed_only, a pair comes and goes with its evidence" {
  var shop = pasta_shop()
  shop.settings.believed_only = true
  shop.add(["pasta", "soap"])
  expect items(shop.recommend(["pasta"])) == "sauce basil pesto cheese"

  shop.add(["pasta", "soap"])
  answer = shop.recommend(["pasta"])
  expect scores(answer[4..]) == "soap 0.0355"
  expect answer[4].supports[0].counts
    == Counts { together: 4, first: 114, second: 4, baskets: 1002 }

  shop.remove(["pasta", "soap"])
  expect items(shop.recommend(["pasta"])) == "sauce basil pesto cheese"
}

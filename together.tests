import ./tests/shops { pasta_shop }
import ./tests/words { add_times, basket, items, scores, shop_of, supporters }

test "repeats within a basket count once" {
  shop = shop_of([(1, "tea tea milk tea milk"), (1, "tea"), (1, "jam")])
  expect shop.counts("tea", "milk") == Counts { together: 1, first: 2, second: 1, baskets: 3 }
  expect shop.counts("tea", "soap") == Counts { together: 0, first: 2, second: 0, baskets: 3 }
}

test "a basket is removed by its items, in any order, once for each time that it was added" {
  var shop = shop_of([(1, "tea milk"), (1, "milk tea"), (1, "tea jam")])
  shop.remove(basket("milk milk tea"))
  expect shop.counts("tea", "milk") == Counts { together: 1, first: 2, second: 1, baskets: 2 }
  shop.remove(basket("tea milk"))
  expect shop.counts("tea", "milk") == Counts { together: 0, first: 1, second: 0, baskets: 1 }
  expect shop.remove(basket("tea milk")) fails UnknownBasket {}
}

test "a removal is refused, and changes nothing, unless that very basket is held" {
  var shop = shop_of([(1, "tea milk jam"), (1, "bread")])
  before = shop
  unknown = each("tea milk", "tea milk jam bread", "tea milk jam soap", "soap")
  expect shop.remove(basket(unknown)) fails UnknownBasket {}
  expect shop == before
}

test "an empty basket is ignored" {
  var shop = shop_of([(1, ""), (1, "tea")])
  expect shop.basket_count() == 1
  shop.remove([])
  shop.remove([])
  expect shop.basket_count() == 1
}

test "an item that has gone is forgotten, and a new one inherits none of its counts" {
  var shop = shop_of([(1, "tea milk"), (1, "tea")])
  milk = shop.catalog.id_of("milk")
  shop.remove(basket("tea milk milk"))
  shop.add(basket("soap"))
  expect shop.catalog.id_of("milk") is none and shop.catalog.id_of("soap") == milk
  expect shop.counts("tea", "soap") == Counts { together: 0, first: 1, second: 1, baskets: 2 }
}

test "an item that loses most of those it has met keeps its counts, and can meet them again" {
  var shop = shop_of([(3, "hit a"), (20, "x"), (1, "hit b c d e f g"), (1, "hit b")])
  shop.remove(basket("hit b c d e f g"))
  expect basket("a b c").map(item => shop.count_together("hit", item)) == [3, 1, 0]
  expect shop.count("hit") == 4 and shop.basket_count() == 24

  add_times(edit shop, 2, "hit c")
  answer = shop.recommend(["hit"])
  expect scores(answer) == "a 0.0143, c 0.0033"
  expect answer[1].supports[0].counts == Counts { together: 2, first: 6, second: 2, baskets: 26 }
}

test "a copy has baskets, settings and withheld items of its own" {
  original = shop_of([(3, "tea milk"), (7, "bread")])
  var changed = copy original
  changed.withhold("milk")
  changed.remove(["bread"])
  changed.settings.min_together = 4
  expect changed.basket_count() == 9 and changed.recommend(["tea"]).is_empty()
  expect original.basket_count() == 10 and original.settings.min_together == 2
  expect not original.is_withheld("milk") and scores(original.recommend(["tea"])) == "milk 0.0443"
}

test "a similarity follows the baskets and the settings" {
  var shop = shop_of([(1, "tea milk"), (1, "jam"), (1, "soap")], Settings { shrinkage: 1 })
  expect shop.similarity("tea", "milk") == 0.0
  shop.add(basket("tea milk"))

  // Both are mainstays, so chance predicts 2 * 2 / 4 meetings and 1 is beyond it. The correlation
  // is 1, the surprise is 1/2, the thinness is 1, and the mismatch is 8/3. The luck is at its
  // floor, since e^-3 is more than 1/4 of e^-8/3.
  expect shop.similarity("tea", "milk").to_fixed(12)
    == (0.5 / (2.0 + 4.0 * (-3.0).exp())).to_fixed(12)

  // Now they aren't. The pair's baskets hold 4 of the 20 items, so chance predicts 0.4 meetings and
  // 1.6 are beyond it. The correlation is 0.9, the surprise is 0.8, and the luck is at its floor.
  for _ in 0..14 { shop.add(["jam"]) }
  trust = 1.0 / (1.0 + (1.0 / 1.6).powi(3) + 18.0 * (-4.8).exp())
  expect shop.similarity("tea", "milk").to_fixed(12) == (0.72 * trust).to_fixed(12)
  expect shop.similarity("milk", "tea") == shop.similarity("tea", "milk")
  shop.settings.min_together = 3
  expect shop.similarity("tea", "milk") == 0.0
}

// Everyone takes a bag, and pasta has met soap just once.
fn grocer() -> Recommender<Text> {
  shop_of([
    (2, "bag pasta sauce cheese"),
    (1, "bag pasta sauce soap"),
    (2, "bag wine cheese"),
    (2, "bag tea milk"),
    (1, "bag tea"),
    (1, "bag milk"),
    (1, "bag"),
  ])
}

test "companions are suggested, but not the bag or the coincidence" {
  expect items(grocer().recommend(["pasta"])) == "sauce cheese"
  expect items(grocer().recommend(["bag"])) == ""
}

test "a suggestion has its supports, strongest first, with their counts" {
  shop = grocer()
  [_, cheese] = shop.recommend(basket("pasta tea wine"))[..2] else panic("there are two")
  by_wine = shop.similarity("wine", "cheese")
  by_pasta = shop.similarity("pasta", "cheese")
  expect cheese.item == "cheese"
  expect cheese.score == (by_pasta * by_pasta + by_wine * by_wine).sqrt()
  expect cheese.supports == [
    Support {
      item: "wine",
      similarity: by_wine,
      counts: Counts { together: 2, first: 2, second: 4, baskets: 10 },
    },
    Support {
      item: "pasta",
      similarity: by_pasta,
      counts: Counts { together: 2, first: 3, second: 4, baskets: 10 },
    },
  ]
}

test "nothing that's in the basket is suggested" {
  expect items(grocer().recommend(basket("pasta sauce"))) == "cheese"
  expect items(grocer().recommend(basket("pasta sauce cheese wine"))) == ""
}

test "a pair below the minimum adds nothing, even to an item that's suggested anyway" {
  var shop = grocer()
  expect shop.recommend(basket("pasta soap")) == shop.recommend(basket("pasta"))
  shop.settings.min_together = 1
  expect supporters(shop.recommend(basket("pasta soap"))[0]) == "pasta soap"
  shop.settings.min_together = 3
  expect items(shop.recommend(["pasta"])) == "sauce"
}

test "repeats and unknown items in the basket change nothing" {
  shop = grocer()
  expect shop.recommend(basket("wine caviar pasta wine")) == shop.recommend(basket("pasta wine"))
  expect items(shop.recommend(["caviar"])) == ""
  expect items(shop.recommend([])) == ""
  expect items(shop_of([]).recommend(["pasta"])) == ""
}

test "the basket's order changes nothing, and the order for ties changes no score" {
  shop = shop_of([(10, "a x"), (10, "b x"), (10, "c x"), (20, "d x"), (100, "bread milk")])
  answer = shop.recommend(basket("c a d b"))
  expect scores(answer) == "x 0.4652" and supporters(answer[0]) == "d a b c"
  expect answer[0].supports.map(support => support.similarity.to_fixed(4))
    == basket("0.3513 0.1761 0.1761 0.1761")
  expect shop.recommend(basket("b d b a c zz")) == answer

  [reversed] = shop.recommend_with(basket("c a d b"), (a, b) => a > b) else panic("there's one")
  expect reversed.score == answer[0].score and supporters(reversed) == "d c b a"
}

test "an item of the basket that has never met a suggestion doesn't support it" {
  shop = pasta_shop()
  answer = shop.recommend(basket("pasta bread"), limit: 3)
  expect shop.count_together("bread", "sauce") == 0
  expect answer == shop.recommend(["pasta"], limit: 3)
  expect scores(answer) == "sauce 0.5090, basil 0.3137, pesto 0.3137"
  expect answer.all(suggestion => supporters(suggestion) == "pasta")
}

test "an item's similarity to itself follows the same formula as any other" {
  shop = pasta_shop()
  expect shop.similarity("sauce", "sauce").to_fixed(4) == "0.9579"
  expect shop.similarity("bread", "bread").to_fixed(4) == "0.1450"
}

test "the limit keeps the best, and ties go in the items' order" {
  shop = shop_of([(2, "tea z m a"), (1, "soap")])
  expect items(shop.recommend(["tea"], limit: 0)) == ""
  expect items(shop.recommend(["tea"], limit: 2)) == "a m"
  expect items(shop.recommend(["tea"], limit: 1 << 56)) == "a m z"
}

type Herb = thyme | basil | sage | mint | dill

test "items with no order of their own have their ties broken by the caller" {
  var kitchen = Recommender<Herb>.new()
  for _ in 0..2 { kitchen.add([:thyme, :basil, :sage, :mint]) }
  kitchen.add([:dill])
  best = kitchen.recommend_with([:thyme, :mint], (a, b) => a.name < b.name)
  expect best.map(suggestion => suggestion.item.name).join(" ") == "basil sage"
  expect best[0].supports.map(support => support.item.name).join(" ") == "mint thyme"
  expect kitchen.recommend_with([:mint], (a, b) => a.name > b.name, limit: 1)[0].item == :thyme
}

test "items can be tuples, which tie in their own order" {
  var shop = Recommender<(Text, Int)>.new()
  for _ in 0..2 {
    shop.add([("shirt", 2), ("sock", 10), ("sock", 9), ("belt", 30)])
  }

  for _ in 0..3 { shop.add([("shirt", 3)]) }
  answer = shop.recommend([("shirt", 2)], fill: true)
  expect answer.map(it => it.item) == [("belt", 30), ("sock", 9), ("sock", 10), ("shirt", 3)]
  expect answer[0].score.to_fixed(4) == "0.0032"
  expect answer[..3].all(it => it.score == answer[0].score)
  expect answer[3].score == 0.0 and answer[3].supports.is_empty()
}

test "the README's example suggests just the sauce" {
  var shop = shop_of([
    (1, "bag pasta sauce"),
    (1, "bag pasta sauce soap"),
    (1, "bag tea milk"),
    (1, "bag tea"),
  ])
  shop.remove(basket("tea bag"))
  [sauce] = shop.recommend(["pasta"]) else panic("there's one suggestion")
  expect sauce.item == "sauce"
  expect sauce.supports.map(it => (it.item, it.counts.together)) == [("pasta", 2)]
}

// Each of x, y and z has met the basket's three items the same three numbers of times, but a
// different one of them most often. A float's sum depends on its order, which mustn't show.
test "items with the same evidence tie, whichever items of the basket it comes from" {
  meetings = [each(2..5), each(5..8), each(8..11)]
  var shop = shop_of([(200, "bread milk")])
  for row, chosen in ["a", "b", "c"] {
    for column, other in ["x", "y", "z"] {
      add_times(edit shop, meetings[(row + column) % 3], "{chosen} {other}")
    }
  }

  expect items(shop.recommend(basket("a b c"))) == "x y z"
  expect items(shop.recommend(basket("a b c"), limit: 1)) == "x"
  best = shop.recommend(basket("a b c"))
  expect best.all(suggestion => suggestion.score == best[0].score)
}

// Three meetings are barely beyond chance here, so one support is about 1e-16 of the others.
test "items with the same evidence tie, even if some of it is very faint" {
  meetings = [3, 25, 17, 17]
  var shop = shop_of([(1035, "bread milk")])
  for row, chosen in ["a", "b", "c", "d"] {
    for column, other in ["w", "x", "y", "z"] {
      add_times(edit shop, meetings[(row + column) % 4], "{chosen} {other}")
    }
  }

  expect items(shop.recommend(basket("a b c d"))) == "w x y z"
  expect items(shop.recommend(basket("a b c d"), limit: 1)) == "w"
}

fn songs_up_to(last: Size) -> List<Int> { List.filled_by(last, at => at + 1) }

test "by default a playlist of 2,000 songs is counted, and a longer one isn't" {
  var radio = Recommender<Int>.new()
  radio.add(songs_up_to(2000))
  expect radio.add(songs_up_to(2001)) fails BasketTooLarge { size: 2001, limit: 2000 }
  expect radio.counts(1, 2001) == Counts { together: 0, first: 1, second: 0, baskets: 1 }
}

test "a higher limit lets a longer playlist in" {
  var radio = Recommender<Int>.new(Settings { max_basket_size: 2500 })
  radio.add(songs_up_to(2500))
  expect radio.count_together(1, 2500) == 1
}

test "repeats don't count toward the limit, and nothing of a refused basket is remembered" {
  var shop = shop_of([(1, "a b c a b c a")], Settings { max_basket_size: 3 })
  before = shop
  expect shop.add(basket("a b c d d")) fails BasketTooLarge { size: 4, limit: 3 }
  expect shop.count_together("a", "b") == 1 and shop.count("d") == 0
  expect shop.catalog.id_of("d") is none and shop == before
  expect shop.remove(basket("a b c d")) fails UnknownBasket {}
}

test "with a limit of 1, only empty baskets and single items get through" {
  var shop = shop_of([(1, ""), (1, "a a")], Settings { max_basket_size: 1 })
  expect shop.add(basket("a b")) fails BasketTooLarge { size: 2, limit: 1 }
  expect shop.basket_count() == 1
}

test "a refusal's message has the size and the limit" {
  var shop = shop_of([], Settings { max_basket_size: 2 })
  expect shop.add(basket("a b c c")) fails error
    and "{error}" == "the basket has 3 different items, and max_basket_size is 2"
}

test "an enormous basket is refused, and the suggestions stay as they were" {
  var shop = shop_of([(1, "bag pasta sauce"), (1, "bag pasta sauce soap"), (1, "bag tea milk")])
  before = shop.recommend(["pasta"])
  enormous = basket("pasta sauce") + List.filled_by(99_998, at => "item {at}")
  expect shop.add(enormous) fails BasketTooLarge { size: 100_000, limit: 2000 }
  expect shop.recommend(["pasta"]) == before and items(shop.recommend(["pasta"])) == "sauce"
  expect before[0].supports.map(support => support.counts)
    == [Counts { together: 2, first: 2, second: 2, baskets: 3 }]
}

test "a basket that's over a lowered limit still counts, and can be asked about and removed" {
  var shop = shop_of([(2, "a b c d e"), (3, "x")], Settings { max_basket_size: 5 })
  before = shop.recommend(basket("a b c d"))
  counts = Counts { together: 2, first: 2, second: 2, baskets: 5 }
  shop.settings.max_basket_size = 2
  expect shop.recommend(basket("a b c d")) == before
  expect items(shop.recommend(basket("a b c d"))) == "e"
  expect supporters(before[0]) == "a b c d"
  expect before[0].supports.all(support => support.counts == counts)

  shop.remove(basket("e d c b a"))
  expect shop.basket_count() == 4
  expect shop.add(basket("e d c b a")) fails BasketTooLarge { size: 5, limit: 2 }
  shop.settings.max_basket_size = 5
  shop.add(basket("e d c b a"))
  expect shop.recommend(basket("a b c d")) == before
}

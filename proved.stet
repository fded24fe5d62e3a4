// Laws about several calls. This file is only here for its proofs, and users can't import it.

import ./together { Recommender, SizeLimit, Suggestion }

// A basket that was just accepted can be removed, whatever the limit is by then, and that puts
// every count back as it was.
pub fn add_then_remove(edit shop: Recommender<Int>, basket: [Int], later_limit: SizeLimit) {
  claim succeeds == (together.different_items(basket).size <= (old shop).settings.max_basket_size)
  claim shop.holds_same_as(old shop)
  claim every first: Int, second: Int {
    shop.counts(first, second) == (old shop).counts(first, second)
  }

  shop.add(basket)
  shop.settings.max_basket_size = later_limit
  shop.remove(basket)
}

// A new limit leaves the same baskets held. So each can still be removed, and by the laws about
// history below, every answer stays the same.
pub fn change_limit(edit shop: Recommender<Int>, limit: SizeLimit) {
  claim shop.holds_same_as(old shop)

  shop.settings.max_basket_size = limit
}

// Withholding or releasing an item leaves the same baskets held. So by the laws about history
// below, it changes no count or similarity.
pub fn set_withheld(edit shop: Recommender<Int>, item: Int, is_withheld: Bool) {
  claim shop.holds_same_as(old shop)

  if is_withheld { shop.withhold(item) } else { shop.release(item) }
}

// An answer is the full ranking, from a shop with the same baskets that withholds nothing, with the
// withheld and refused items taken out, and then cut to the limit.
pub fn answer_and_full_ranking(
  shop: Recommender<Int>,
  open: Recommender<Int>,
  basket: [Int],
  before: fn(Int, Int) -> Bool,
  limit: Size,
  allow: fn(Int) -> Bool,
) -> (List<Suggestion<Int>>, List<Suggestion<Int>>) {
  proved require together.is_order(before), shop.holds_same_as(open)
  proved require every item: Int { not open.is_withheld(item) }
  claim identical(
    result.0,
    result.1.filter(it => not shop.is_withheld(it.item) and allow(it.item)).first_items(limit),
  )

  answer = shop.recommend_with(basket, before, limit, allow)
  full = open.recommend_with(basket, before, limit: 1 << 56)
  proof together.answer_is_cut_from_full(shop, open, answer, full, basket, limit, before, allow)
  (answer, full)
}

// A filled answer begins with exactly the answer without filling.
pub fn answer_with_and_without_filling(
  shop: Recommender<Int>,
  basket: [Int],
  before: fn(Int, Int) -> Bool,
  limit: Size,
  allow: fn(Int) -> Bool,
) -> (List<Suggestion<Int>>, List<Suggestion<Int>>) {
  proved require together.is_order(before)
  claim identical(result.0.first_items(result.1.size), result.1)

  // No filler has a place that an item in more baskets could have had, and no place is left empty
  // while any item could fill it.
  claim every item: Int {
    if 0 < shop.count(item) < shop.basket_count()
        and not (basket.has(item) or shop.is_withheld(item) or result.0.any(it => it.item == item))
        and allow(item) {
      result.0.size == limit and every filler in result.0[result.1.size..] {
        shop.count(filler.item) >= shop.count(item)
      }
    }
  }

  filled = shop.recommend_with(basket, before, limit, allow, fill: true)
  usual = shop.recommend_with(basket, before, limit, allow)
  proof together.same_answers(
    shop,
    shop,
    together.usual_part(filled),
    usual,
    basket,
    limit,
    before,
    allow,
  )

  (filled, usual)
}

// `believed_only` takes the similarity from just the pairs that aren't believed. It changes no
// other similarity, no count, and not which pairs are believed.
pub fn turn_on_believed_only(edit shop: Recommender<Int>, first: Int, second: Int) {
  claim identical(
    shop.similarity(first, second),
    if (old shop).is_believed(first, second) { (old shop).similarity(first, second) } else { 0.0 },
  )
  claim shop.counts(first, second) == (old shop).counts(first, second)
  claim shop.is_believed(first, second) == (old shop).is_believed(first, second)

  shop.settings.believed_only = true
}

// No believed pair is lost, whatever the settings. With a shrinkage of 0, that's every similar
// pair.
pub proof fn believed_pairs_are_similar(shop: Recommender<Int>, first: Int, second: Int) {
  claim if shop.is_believed(first, second) { shop.similarity(first, second) > 0.0 }
  claim if shop.settings.shrinkage == 0 and shop.similarity(first, second) > 0.0 {
    shop.is_believed(first, second)
  }

  together.no_shrinkage_believes_all(shop, first, second)
}

// An item that everyone takes is never suggested, even as a filler, and supports nothing.
pub proof fn staples_are_left_out(shop: Recommender<Int>, basket: [Int], limit: Size, fill: Bool) {
  claim every suggestion in shop.recommend(basket, limit, fill: fill) {
    shop.count(suggestion.item) < shop.basket_count()
  } by {
    if suggestion.supports.size > 0 {
      together.counts_are_consistent(shop, suggestion.supports[0].item, suggestion.item)
    }
  }

  claim every suggestion in shop.recommend(basket, limit, fill: fill) {
    every support in suggestion.supports { shop.count(support.item) < shop.basket_count() }
  } by {
    together.counts_are_consistent(shop, support.item, suggestion.item)
  }
}

// A similarity is the same in either order, to the last bit.
pub proof fn similarity_is_mutual(shop: Recommender<Int>, first: Int, second: Int) {
  claim identical(shop.similarity(first, second), shop.similarity(second, first))

  together.order_of_pair_is_ignored(shop, first, second)
}

// The same baskets give the same counts and similarities, whatever was added and removed before.
pub proof fn history_leaves_no_count(
  a: Recommender<Int>,
  b: Recommender<Int>,
  first: Int,
  second: Int,
) {
  require a.holds_same_as(b)
  claim a.counts(first, second) == b.counts(first, second)
  claim identical(a.similarity(first, second), b.similarity(first, second))

  together.same_similarity(a, b, first, second)
}

// With the same items withheld, they give the same suggestions too, filled or not, in the same
// order and to the last bit.
pub fn history_changes_no_suggestion(
  a: Recommender<Int>,
  b: Recommender<Int>,
  basket: [Int],
  limit: Size,
  allow: fn(Int) -> Bool,
  fill: Bool,
) -> (List<Suggestion<Int>>, List<Suggestion<Int>>) {
  claim if a.holds_same_as(b) and a.withholds_same_as(b) { identical(result.0, result.1) }

  from_a = a.recommend(basket, limit, allow, fill)
  from_b = b.recommend(basket, limit, allow, fill)
  proof if a.holds_same_as(b) and a.withholds_same_as(b) {
    usual_a = together.usual_part(from_a)
    usual_b = together.usual_part(from_b)
    together.same_answers(a, b, usual_a, usual_b, basket, limit, (x, y) => x < y, allow)
    if fill {
      together.same_filling(a, b, from_a, from_b, usual_a, basket, limit, (x, y) => x < y, allow)
    }
  }

  (from_a, from_b)
}

// The order of a request's items makes no difference, to the last bit, and nor do repeats.
pub fn order_changes_no_suggestion(
  shop: Recommender<Int>,
  a: [Int],
  b: [Int],
  before: fn(Int, Int) -> Bool,
  limit: Size,
  allow: fn(Int) -> Bool,
) -> (List<Suggestion<Int>>, List<Suggestion<Int>>) {
  proved require together.is_order(before), every item: Int { a.has(item) == b.has(item) }
  claim identical(result.0, result.1)

  for_a = shop.recommend_with(a, before, limit, allow)
  for_b = shop.recommend_with(b, before, limit, allow)
  proof together.same_items_give_same_scores(shop, a, b)
  proof together.same_answers(shop, shop, for_a, for_b, a, limit, before, allow)
  (for_a, for_b)
}

// This call has the claims of `recommend_with` proved for any `before` and any `allow`.
pub fn ties_go_by_any_rule(
  shop: Recommender<Int>,
  basket: [Int],
  before: fn(Int, Int) -> Bool,
  limit: Size,
  allow: fn(Int) -> Bool,
  fill: Bool,
) -> List<Suggestion<Int>> {
  claim every suggestion in result { not basket.has(suggestion.item) }

  shop.recommend_with(basket, before, limit, allow, fill)
}

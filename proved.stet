// Laws about several calls. This file is only here for its proofs, and users can't import it.

import ./together { Recommender, SizeLimit, Suggestion }

// A basket that was just accepted can be removed, whatever the limit is by then, and that puts
// every count back as it was.
pub fn add_then_remove(edit shop: Recommender<Int>, basket: [Int], later_limit: SizeLimit) {
  claim succeeds == (together.different_items(basket).size <= (old shop).settings.max_basket_size)
  claim shop.holds_same_as(old shop)
  claim every first: Int, second: Int {
    shop.counts(first, second) == (old shop).counts(first, second)
  }

  shop.add(basket)
  shop.settings.max_basket_size = later_limit
  shop.remove(basket)
}

// A new limit leaves the same baskets held. So each can still be removed, and by the laws about
// history below, every answer stays the same.
pub fn change_limit(edit shop: Recommender<Int>, limit: SizeLimit) {
  claim shop.holds_same_as(old shop)

  shop.settings.max_basket_size = limit
}

// An item that everyone takes is never suggested, and supports nothing.
pub proof fn staples_are_left_out(shop: Recommender<Int>, basket: [Int], limit: Size) {
  claim every suggestion in shop.recommend(basket, limit) {
    shop.count(suggestion.item) < shop.basket_count()
  } by {
    together.counts_are_consistent(shop, suggestion.supports[0].item, suggestion.item)
  }

  claim every suggestion in shop.recommend(basket, limit) {
    every support in suggestion.supports { shop.count(support.item) < shop.basket_count() }
  } by {
    together.counts_are_consistent(shop, support.item, suggestion.item)
  }
}

// A similarity is the same in either order, to the last bit.
pub proof fn similarity_is_mutual(shop: Recommender<Int>, first: Int, second: Int) {
  claim identical(shop.similarity(first, second), shop.similarity(second, first))

  together.order_of_pair_is_ignored(shop, first, second)
}

// The same baskets give the same counts and similarities, whatever was added and removed before.
pub proof fn history_leaves_no_count(
  a: Recommender<Int>,
  b: Recommender<Int>,
  first: Int,
  second: Int,
) {
  require a.holds_same_as(b)
  claim a.counts(first, second) == b.counts(first, second)
  claim identical(a.similarity(first, second), b.similarity(first, second))

  together.same_similarity(a, b, first, second)
}

// With the same items withheld, they give the same suggestions too, in the same order and to the
// last bit.
pub fn history_changes_no_suggestion(
  a: Recommender<Int>,
  b: Recommender<Int>,
  basket: [Int],
  limit: Size,
  allow: fn(Int) -> Bool,
) -> (List<Suggestion<Int>>, List<Suggestion<Int>>) {
  claim if a.holds_same_as(b) and a.withholds_same_as(b) { identical(result.0, result.1) }

  from_a = a.recommend(basket, limit, allow)
  from_b = b.recommend(basket, limit, allow)
  proof if a.holds_same_as(b) and a.withholds_same_as(b) {
    together.same_answers(a, b, from_a, from_b, basket, limit, (x, y) => x < y, allow)
  }

  (from_a, from_b)
}

// This call has the claims of `recommend_with` proved for any `before` and any `allow`.
pub fn ties_go_by_any_rule(
  shop: Recommender<Int>,
  basket: [Int],
  before: fn(Int, Int) -> Bool,
  limit: Size,
  allow: fn(Int) -> Bool,
) -> List<Suggestion<Int>> {
  claim every suggestion in result { not basket.has(suggestion.item) }

  shop.recommend_with(basket, before, limit, allow)
}

// What `recommend` promises. Its claims are written in terms of these definitions, which are never
// compiled.

part of together

// All of the promises together. They leave only one possible answer (proofs/answers.stet).
spec fn Recommender.is_answer(
  self,
  suggestions: [Suggestion<Item>],
  basket: [Item],
  limit: Size,
  before: fn(Item, Item) -> Bool,
  allow: fn(Item) -> Bool,
) -> Bool {
  suggestions.size <= limit
    and is_ranked(suggestions, before)
    and @are_best(suggestions, basket, limit, before, allow)
    and suggestions.all_distinct(suggestion => suggestion.item)
    and every suggestion in suggestions {
      not basket.has(suggestion.item)
        and @may_suggest(suggestion.item, allow)
        and @has_true_supports(suggestion, basket)
        and @has_all_supports(suggestion, basket)
    }
}

// The item is neither withheld, nor refused by the request's test.
pub spec fn Recommender.may_suggest(self, item: Item, allow: fn(Item) -> Bool) -> Bool {
  not @is_withheld(item) and allow(item)
}

// Each support is an item of the basket, with the counts and the similarity that the other calls
// return. Neither a rare coincidence nor mere popularity is ever one.
pub spec fn Recommender.has_true_supports(
  self,
  suggestion: Suggestion<Item>,
  basket: [Item],
) -> Bool {
  every support in suggestion.supports {
    basket.has(support.item)
      and support.counts == @counts(support.item, suggestion.item)
      and identical(support.similarity, @similarity(support.item, suggestion.item))
      and support.similarity > 0.0
      and support.believed == @is_believed(support.item, suggestion.item)
      and (support.believed or not @settings.believed_only)
      and @count_together(support.item, suggestion.item) >= @settings.min_together
      and @is_beyond_chance(support.item, suggestion.item)
  }
}

// There's a support, and no item of the basket that's similar to the suggestion is left out.
pub spec fn Recommender.has_all_supports(
  self,
  suggestion: Suggestion<Item>,
  basket: [Item],
) -> Bool {
  suggestion.supports.size > 0 and every item in basket {
    if @similarity(item, suggestion.item) > 0.0 {
      any support in suggestion.supports { support.item == item }
    }
  }
}

// Whether `before` puts any two different items in an order, with no circles.
pub spec fn is_order<Item: Key + Copy + Owned>(before: fn(Item, Item) -> Bool) -> Bool {
  (every a: Item, b: Item {
    if a == b { not before(a, b) } else { before(a, b) != before(b, a) }
  })
    and every a: Item, b: Item, c: Item {
      if before(a, b) and before(b, c) { before(a, c) }
    }
}

// The best suggestion comes first, and so does its strongest support. Ties go by `before`.
pub spec fn is_ranked<Item: Key + Copy + Owned>(
  suggestions: [Suggestion<Item>],
  before: fn(Item, Item) -> Bool,
) -> Bool {
  suggestions.strictly_sorted(
    (a, b) => a.score > b.score or (a.score == b.score and before(a.item, b.item))
  ) and every suggestion in suggestions { are_ranked(suggestion.supports, before) }
}

pub spec fn are_ranked<Item: Key + Copy + Owned>(
  supports: [Support<Item>],
  before: fn(Item, Item) -> Bool,
) -> Bool {
  supports.all_distinct(support => support.item)
    and supports.strictly_sorted(
      (a, b) => a.similarity > b.similarity
        or (a.similarity == b.similarity and before(a.item, b.item))
    )
}

// Each suggestion has its own score. Any other item that's similar to one in the basket, and may be
// suggested, is only left out because the list is full of better ones.
pub spec fn Recommender.are_best(
  self,
  suggestions: [Suggestion<Item>],
  basket: [Item],
  limit: Size,
  before: fn(Item, Item) -> Bool,
  allow: fn(Item) -> Bool,
) -> Bool {
  (every suggestion in suggestions { identical(suggestion.score, @score(basket, suggestion.item)) })
    and every item: Item {
      if not basket.has(item)
          and @may_suggest(item, allow)
          and (any chosen in basket { @similarity(chosen, item) > 0.0 }) {
        score = @score(basket, item)
        (any suggestion in suggestions { suggestion.item == item })
          or (suggestions.size == limit and every suggestion in suggestions {
            suggestion.score > score
              or (suggestion.score == score and before(suggestion.item, item))
          })
      }
    }
}

// The root of the sum of the squares of an item's similarities to those of the basket. Their order
// makes no difference (proofs/scores.stet).
spec fn Recommender.score(self, basket: [Item], suggested: Item) -> F64 {
  (@squares_of_items(different_items(basket), suggested) else Squares {}).root()
}

spec fn Recommender.squares_of_items(self, items: [Item], suggested: Item) -> Squares? {
  last = items.last() else return none
  with_similarity(
    @squares_of_items(items[..items.size - 1], suggested),
    @similarity(last, suggested),
  )
}

// The suggestions that come before any fillers.
pub spec fn usual_part<Item: Key + Copy + Owned>(answer: [Suggestion<Item>]) -> [Suggestion<Item>] {
  answer[..answer.find_where(suggestion => suggestion.supports.size == 0) else answer.size]
}

// The item is in some baskets but not in all, may be suggested, and is neither in the basket nor
// among the usual suggestions.
pub spec fn Recommender.may_fill(
  self,
  item: Item,
  basket: [Item],
  usual: [Suggestion<Item>],
  allow: fn(Item) -> Bool,
) -> Bool {
  0 < @count(item) < @basket_count()
    and @may_suggest(item, allow)
    and not basket.has(item)
    and every suggestion in usual { suggestion.item != item }
}

// The first item is in more baskets than the second, or in as many and wins the tie.
pub spec fn Recommender.outsells(
  self,
  first: Item,
  second: Item,
  before: fn(Item, Item) -> Bool,
) -> Bool {
  @count(first) > @count(second) or (@count(first) == @count(second) and before(first, second))
}

// Each filler has a score of 0 and no supports, and they come in order. Any other item that may be
// one is only left out because the places are full of items that outsell it.
pub spec fn Recommender.are_fillers(
  self,
  fillers: [Suggestion<Item>],
  basket: [Item],
  usual: [Suggestion<Item>],
  places: Int,
  before: fn(Item, Item) -> Bool,
  allow: fn(Item) -> Bool,
) -> Bool {
  fillers.size <= places
    and fillers.all_distinct(filler => filler.item)
    and (every filler in fillers {
      identical(filler.score, 0.0)
        and filler.supports.size == 0
        and @may_fill(filler.item, basket, usual, allow)
    })
    and if is_order(before) {
      fillers.strictly_sorted((a, b) => @outsells(a.item, b.item, before)) and every item: Item {
        if @may_fill(item, basket, usual, allow) {
          (any filler in fillers { filler.item == item })
            or (fillers.size == places
              and every filler in fillers { @outsells(filler.item, item, before) })
        }
      }
    }
}

// The answer is the usual one, with fillers in the places that it leaves.
pub spec fn Recommender.is_filled(
  self,
  answer: [Suggestion<Item>],
  basket: [Item],
  usual: [Suggestion<Item>],
  limit: Size,
  before: fn(Item, Item) -> Bool,
  allow: fn(Item) -> Bool,
) -> Bool {
  answer.size >= usual.size
    and identical(answer[..usual.size], usual)
    and @are_fillers(answer[usual.size..], basket, usual, limit - usual.size, before, allow)
}

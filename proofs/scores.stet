// Shows that a score depends on which items are in the basket, and not on their order.

part of together

internal proof fn same_items_give_same_scores<Item: Key + Copy + Owned>(
  shop: Recommender<Item>,
  a: [Item],
  b: [Item],
) {
  require every item: Item { a.has(item) == b.has(item) }
  claim every suggested: Item {
    identical(shop.score(a, suggested), shop.score(b, suggested))
  } by {
    order_of_items_is_ignored(shop, different_items(a), different_items(b), suggested)
  }
}

// The code adds up over the ids of the items that have been seen, and the claims over every item.
proof fn known_ids_give_squares<Item: Key + Copy + Owned>(
  shop: Recommender<Item>,
  basket: [Item],
  chosen: [Id],
  suggested: Item,
) {
  require shop.are_known_ids(chosen, basket), chosen.size <= 1 << 48
  claim if shop.catalog.id_of(suggested) is some(id) {
    identical(shop.squares(chosen, id), shop.squares_of_items(different_items(basket), suggested))
  }

  known = chosen.map(id => shop.item(id))
  prove shop.catalog.are_ids_of(chosen, known)
  squares_agree(shop, chosen, known, suggested)
  order_of_items_is_ignored(shop, known, different_items(basket), suggested)
}

// A score is the same whether it's added up over ids or over their items.
proof fn squares_agree<Item: Key + Copy + Owned>(
  shop: Recommender<Item>,
  ids: [Id],
  items: [Item],
  suggested: Item,
) {
  require shop.catalog.are_ids_of(ids, items)
  claim if shop.catalog.id_of(suggested) is some(id) {
    identical(shop.squares(ids, id), shop.squares_of_items(items, suggested))
  }

  if ids.size > 0 {
    squares_agree(shop, ids[..ids.size - 1], items[..ids.size - 1], suggested)
  }
}

// The two lists may also differ in items that aren't similar to the suggested one.
proof fn order_of_items_is_ignored<Item: Key + Copy + Owned>(
  shop: Recommender<Item>,
  a: [Item],
  b: [Item],
  suggested: Item,
) {
  require a.all_distinct(item => item), b.all_distinct(item => item)
  require every item: Item {
    if shop.similarity(item, suggested) > 0.0 { a.has(item) == b.has(item) }
  }

  decreases a.size + b.size
  claim identical(shop.squares_of_items(a, suggested), shop.squares_of_items(b, suggested))

  if a.last() is some(last) {
    if b.find(last) is some(at) {
      any_item_can_go_last(shop, b, at, suggested)
      order_of_items_is_ignored(shop, a[..a.size - 1], b.without(at), suggested)
    } else {
      order_of_items_is_ignored(shop, a[..a.size - 1], b, suggested)
    }
  } else if b.size > 0 {
    order_of_items_is_ignored(shop, a, b[..b.size - 1], suggested)
  }
}

proof fn any_item_can_go_last<Item: Key + Copy + Owned>(
  shop: Recommender<Item>,
  items: [Item],
  at: Int,
  suggested: Item,
) {
  require 0 <= at < items.size
  decreases items.size
  claim identical(
    shop.squares_of_items(items, suggested),
    with_similarity(
      shop.squares_of_items(items.without(at), suggested),
      shop.similarity(items[at], suggested),
    ),
  )

  end = items.size - 1
  if at < end {
    any_item_can_go_last(shop, items[..end], at, suggested)
    squares.order_is_ignored(
      shop.squares_of_items(items[..end].without(at), suggested) else Squares {},
      shop.similarity(items[at], suggested),
      shop.similarity(items[end], suggested),
    )
  }
}

# Reviews

## 2027-01-07, at 3d82928
Two bugs were found. Both were seen with the default settings, in optimized builds.

### Bug 1: a crate outranks a real companion, though the orders are of many sizes
**Input.** This uses tests/grocer.stet. There are 30,000 orders of 2 to 40 draws, and each order of 25 items or more takes a crate, which is item 0. Product 25 pulls best seller 2 into six orders in ten. Product 8 has no companion.

```stet
var store = Grocer.new(1, 2000, best_selling_companions(List.filled_by(50, at => 15 + 5 * at)))
shop = store.shop_with_crates(30_000, List.filled_by(39, at => at + 2), 25)
best = shop.recommend([8, 25], limit: 2)
```

**Right answer.** Item 2 is first. It's in 2,642 of product 25's 2,878 orders (92%, against 70% of all orders), and the pair is believed. The crate goes with no product. Rule 6 in NOTES.md says that an item that only large orders take doesn't outrank a real companion, "whether my orders are of one size or of many". README.md excepts a crate only "if the orders are close in size", and these aren't.

**What it did.** The crate is first (0.0114), and item 2 is second (0.0093). Both of the crate's supports are believed, so `believed_only` doesn't help.

**How often.** For seeds 1 to 3, of 100 carts from `store.cart(4)` that have a believed companion, the crate is first for 7, 8 and 13. With `store.cart(16)` it's 5, 3 and 5. It also happens with a crate from 16 or 20, with sizes `[2, 4, 8, 16, 40]` and a crate from 10, and with 200,000 orders. It didn't happen with `own_companions`.

### Bug 2: the full ranking for a large basket takes minutes
**Input.** A listener has 20,000 songs of a catalog of 200,000, and the caller wants every suggestion. It needs them all for a rule like "at most two by one artist", which README.md says that `allow` can't do. For each `a` in `0..20_000`, add the album of songs `10a` to `10a + 9` twice. Then call `recommend` with the first song of every album, and `limit: 200_000`. The items were Texts.

**Right answer.** The 180,000 other songs, with one support each, in about a second. README.md says that a basket you ask about "can be of any size", and that `recommend` "visits every item that has met one in the basket". Asking about the 20,000 songs one at a time returns as many suggestions in 0.06 s altogether.

**What it did.** It returned 180,000 suggestions after 129 s, and after 168 s in a second run.

| Songs in the basket | Suggestions | `limit: 10` | `limit: 200_000` |
|-|-|-|-|
| 2,000 | 18,000 | 0.01 s | 0.5 s |
| 5,000 | 45,000 | 0.01 s | 6 s |
| 10,000 | 90,000 | 0.03 s | 34 s |
| 20,000 | 180,000 | 0.07 s | 129 s |

With 100,000 random playlists of ten songs within small genres, a basket of 10,000 took 53 s.

### Known gaps, for the owner to decide
README.md or NOTES.md names each of these. Each was tried, and could hurt a user.
- **The very best seller isn't a filler if it's in every basket.** With 60 of `coffee`, 30 of `coffee cake` and 10 of `coffee scone`, an empty cart is filled with cake and scone. After one order of just `cake`, coffee is first. A shop with one basket has no fillers. The ticket's list of what's skipped doesn't have this case. It's the open question in NOTES.md.
- **A bag beats a companion as the shop grows.** With 20 of `bag pasta sauce`, 29,980 of `bag pasta`, 60,000 of `bag bread` and 10,000 of `voucher card`, pasta gets the bag first, even with `believed_only`.
- **A bundle of 128 items is lost.** With 40 copies of an album of 128 songs, 2 of `hit soap` and 5,000 of `bread milk`, the album's hit gets soap first. With `believed_only` and filling, it gets bread and milk. With 127 songs, it gets the album.
- **A companion that's only met in the largest orders is lost.** In the README's shop with 540 orders of cereal and milk, `believed_only` drops the milk once those orders have eight items. With ten, soap is first without that setting.
- **A few meetings can win.** Four orders of `caviar candles` score ten times as much as those 540 of cereal and milk. Soap that met the cereal twice beats milk that's in 45 of its 50 orders. `believed_only` drops the candles.
- **Memory has no limit in total.** Ten allowed playlists of 2,000 different songs took 1.9 GB, so users who can add playlists can fill the memory.

### What was tried and held
- 6,218 requests in 400 random shops matched a separate model, written from the README's formulas, in their items, order, scores, supports' counts and belief. They mixed adding, removing, refusals, withholding, `allow`, filling, ties in both orders, limits from 0 to 2^56, changed settings and text that isn't ASCII.
- The eight cases of the ticket on filling.
- Optional, variant, tuple, list, record and extreme Int items, a copied shop, and a `before` that isn't an order.
- The limit on a basket's size, at 2,000 and 2,001 items, with a million repeats, and lowered before a removal.
- Planted companions that aren't best sellers, in eight shops of 20,000 to 200,000 baskets, with up to 900 draws in each, and with a bag for larger orders in two. One was first for all 1,200 carts.

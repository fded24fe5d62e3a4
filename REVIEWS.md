# Reviews

## 2027-01-07, at 3d82928
Two bugs were found. Both were seen with the default settings, in optimized builds.

### Bug 1: a crate outranks a real companion, though the orders are of many sizes
**Input.** This uses tests/grocer.stet. There are 30,000 orders of 2 to 40 draws, and each order of 25 items or more takes a crate, which is item 0. Product 25 pulls best seller 2 into six orders in ten. Product 8 has no companion.

```stet
var store = Grocer.new(1, 2000, best_selling_companions(List.filled_by(50, at => 15 + 5 * at)))
shop = store.shop_with_crates(30_000, List.filled_by(39, at => at + 2), 25)
best = shop.recommend([8, 25], limit: 2)
```

**Right answer.** Item 2 is first. It's in 2,642 of product 25's 2,878 orders (92%, against 70% of all orders), and the pair is believed. The crate goes with no product. Rule 6 in NOTES.md says that an item that only large orders take doesn't outrank a real companion, "whether my orders are of one size or of many". README.md excepts a crate only "if the orders are close in size", and these aren't.

**What it did.** The crate is first (0.0114), and item 2 is second (0.0093). Both of the crate's supports are believed, so `believed_only` doesn't help.

**How often.** For seeds 1 to 3, of 100 carts from `store.cart(4)` that have a believed companion, the crate is first for 7, 8 and 13. With `store.cart(16)` it's 5, 3 and 5. It also happens with a crate from 16 or 20, with sizes `[2, 4, 8, 16, 40]` and a crate from 10, and with 200,000 orders. It didn't happen with `own_companions`.

### Bug 2: the full ranking for a large basket takes minutes
**Input.** A listener has 20,000 songs of a catalog of 200,000, and the caller wants every suggestion. It needs them all for a rule like "at most two by one artist", which README.md says that `allow` can't do. For each `a` in `0..20_000`, add the album of songs `10a` to `10a + 9` twice. Then call `recommend` with the first song of every album, and `limit: 200_000`. The items were Texts.

**Right answer.** The 180,000 other songs, with one support each, in about a second. README.md says that a basket you ask about "can be of any size", and that `recommend` "visits every item that has met one in the basket". Asking about the 20,000 songs one at a time returns as many suggestions in 0.06 s altogether.

**What it did.** It returned 180,000 suggestions after 129 s, and after 168 s in a second run.

| Songs in the basket | Suggestions | `limit: 10` | `limit: 200_000` |
|-|-|-|-|
| 2,000 | 18,000 | 0.01 s | 0.5 s |
| 5,000 | 45,000 | 0.01 s | 6 s |
| 10,000 | 90,000 | 0.03 s | 34 s |
| 20,000 | 180,000 | 0.07 s | 129 s |

With 100,000 random playlists of ten songs within small genres, a basket of 10,000 took 53 s.

### Known gaps, for the owner to decide
README.md or NOTES.md names each of these. Each was tried, and could hurt a user.
- **The very best seller isn't a filler if it's in every basket.** With 60 of `coffee`, 30 of `coffee cake` and 10 of `coffee scone`, an empty cart is filled with cake and scone. After one order of just `cake`, coffee is first. A shop with one basket has no fillers. The ticket's list of what's skipped doesn't have this case. It's the open question in NOTES.md.
- **A bag beats a companion as the shop grows.** With 20 of `bag pasta sauce`, 29,980 of `bag pasta`, 60,000 of `bag bread` and 10,000 of `voucher card`, pasta gets the bag first, even with `believed_only`.
- **A bundle of 128 items is lost.** With 40 copies of an album of 128 songs, 2 of `hit soap` and 5,000 of `bread milk`, the album's hit gets soap first. With `believed_only` and filling, it gets bread and milk. With 127 songs, it gets the album.
- **A companion that's only met in the largest orders is lost.** In the README's shop with 540 orders of cereal and milk, `believed_only` drops the milk once those orders have eight items. With ten, soap is first without that setting.
- **A few meetings can win.** Four orders of `caviar candles` score ten times as much as those 540 of cereal and milk. Soap that met the cereal twice beats milk that's in 45 of its 50 orders. `believed_only` drops the candles.
- **Memory has no limit in total.** Ten allowed playlists of 2,000 different songs took 1.9 GB, so users who can add playlists can fill the memory.

### What was tried and held
- 6,218 requests in 400 random shops matched a separate model, written from the README's formulas, in their items, order, scores, supports' counts and belief. They mixed adding, removing, refusals, withholding, `allow`, filling, ties in both orders, limits from 0 to 2^56, changed settings and text that isn't ASCII.
- The eight cases of the ticket on filling.
- Optional, variant, tuple, list, record and extreme Int items, a copied shop, and a `before` that isn't an order.
- The limit on a basket's size, at 2,000 and 2,001 items, with a million repeats, and lowered before a removal.
- Planted companions that aren't best sellers, in eight shops of 20,000 to 200,000 baskets, with up to 900 draws in each, and with a bag for larger orders in two. One was first for all 1,200 carts.

## 2027-01-07, second review, at efdd711
Three more bugs were found, with the default settings, in optimized builds. The code hasn't changed since the review above, so bugs 1 and 2 are still open.

### Bug 3: removed playlists keep their memory, until it runs out
**Input.** A catalog of 200,000 songs is held as 20,000 albums of ten. Then playlists at the default limit are added, and each is removed at once.

```stet
var radio = Recommender<Int>.new()
for a in 0..20_000 { radio.add(List.filled_by(10, at => 10 * a + at)) }
for r in 0..50 {
  songs = List.filled_by(2000, at => 2000 * r + at)
  radio.add(songs)
  radio.remove(songs)
}
```

**Right answer.** A peak of about 365 MB, however many playlists come and go. The albums take 175 MB, README.md gives 190 MB "to hold" such a playlist, and no more than one is ever held. Without the albums, the same 50 playlists peak at 188 MB.

**What it did.** It took 9.5 GB, with only the albums held at the end. Each removed playlist added about 190 MB: the peak was 363 MB after one, 2.0 GB after 10 and 3.9 GB after 20.

Smaller playlists do it too. With songs drawn at random from the catalog, 1,000 playlists of 500 took 4.5 GB, and 10,000 of 100 took 1.3 GB. This isn't the known gap that memory has no total limit, since a caller that limits how many playlists it holds still runs out.

### Bug 4: a small menu's main pair has no similarity, and two chance meetings win
**Input.** Add 500 of `burger fries`, 200 of `burger`, 100 of `fries`, 100 of `coffee`, 20 of `coffee cake`, 100 of `tea scone jam cream butter` and 2 of `burger soap`. Then call `recommend(["burger"])`.

**Right answer.** Fries are first. They're in 71% of the orders with a burger, and in 31% of the others. Rule 7 in NOTES.md says that a couple of chance meetings don't outrank a steady companion. None of README.md's limits fits: the pair has 500 meetings, its orders aren't larger than every other, and fries are in 59% of all orders, which is far from nine in ten.

**What it did.** The only suggestion is soap (0.0000015). `similarity("burger", "fries")` is 0, and `recommend(["fries"])` is empty. It stays 0 with `shrinkage: 0` and `min_together: 1`. With 100 times as many of every order but the soap's, and so 50,000 meetings, the answers are still just soap, and nothing.

A meal of three does it too. With 1,000 of `burger fries cola` in place of the 500, and 100 of `burger`, a burger gets cola and soap, but no fries.

### Bug 5: with long playlists, a handful of chance meetings outrank a believed companion
**Input.** This uses tests/grocer.stet. There are 20,000 playlists of 10 to 120 draws from 50,000 songs. Song 80 pulls hit 3 into six playlists in ten.

```stet
var store = Grocer.new(1, 50_000, best_selling_companions(List.filled_by(50, at => 15 + 5 * at)))
shop = store.shop(20_000, List.filled_by(111, at => at + 10))
best = shop.recommend([80], limit: 2)
```

**Right answer.** Item 3 is first. It's in 1,281 of song 80's 1,320 playlists (97%, against 82% of all), and the pair is believed. Rule 7 says that a handful of chance meetings don't outrank "a popular item that really goes with something in my basket". README.md excepts a companion that isn't believed or is in over nine orders in ten, two rare items, and enough luck. The last is the nearest, but its example is luck of less than once in a million. This is about once in 50,000, and the package itself doesn't believe it.

**What it did.** Item 28672 is first (0.0043), and item 3 is second (0.0039). Item 28672 goes with nothing, and met song 80 in its only 4 playlists. `believed_only` puts it right.

**How often.** For seeds 1 to 3, of the 44 or 45 songs whose companion is believed, 7, 7 and 5 get an item first that met them 4 to 6 times and isn't believed. It didn't happen with 30,000 orders of 2 to 40 draws from the same catalog.

### Known gaps, for the owner to decide
- **Any best seller can act as the bag that some orders never take.** Take `Grocer.new(1, 2000, ties)`, where product p of 15, 20, … 260 pulls `7 + p / 5 % 5` into a quarter of its orders. Add 30,000 orders of 2 to 7 draws, and 100,000 of just item 0, as at a fuel station. The cart `[2, 150]` gets the unrelated best seller 1 (0.0424, believed) ahead of the believed companion 7 (0.0365). For seeds 1 to 3, that happens to 9, 15 and 18 of about 46 carts `[2, p]`, and to none with 30,000 single orders. README.md's cure, which is to withhold the bag, would hide the shop's best sellers.
- **Filling is as slow as the catalog has ever been large.** After 2 million items were added and removed, filling five places from 50,000 products took 14 ms. The ticket asks for a few. README.md says only that filling "looks at every product's count".

### What was tried and held
- A new project added the package by `stet add`, ran README.md's three examples and record and variant items, and passed `stet release`.
- A window of 5,000 orders slid over 100,000, with products coming and going. It gave the same 300 filled answers, to the last digit, as a new shop with the last 5,000 in reverse order.
- Companions that are in no other order were first for all 1,500 carts, in five shops: with mostly single items, with small orders, with a few orders of 60, with playlists of 150 to 400, and with a long tail of sizes.
- A large order that was repeated twice didn't outrank a steady companion, with 10 to 200 items in it, and half or nearly all of them in the cart.
- The largest `shrinkage` and `min_together`.
- Filling five places from 50,000 tied, long URLs took 2.6 ms, and 1.5 ms with all of them withheld.

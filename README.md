# Often Chosen Together

A Stet package that suggests what goes with the things already chosen, for a shop, a playlist editor or a recipe planner. You add and remove baskets, and it counts which items occur together. Given a basket, it returns ranked additions, each with the items that support it and the counts behind them.

Add it to your project with `stet add DIR often/together`, where DIR is this folder.

```stet
import often/together { Recommender }

fn main() {
  var shop = Recommender<Text>.new()
  shop.add(["bag", "pasta", "sauce"])
  shop.add(["bag", "pasta", "sauce", "soap"])
  shop.add(["bag", "tea", "milk"])
  shop.add(["bag", "tea"])
  shop.remove(["tea", "bag"])

  for suggestion in shop.recommend(["pasta"]) {
    for support in suggestion.supports {
      Console.print("{suggestion.item}: {support.counts.together} times with {support.item}")
    }
  }
}
```

This prints `sauce: 2 times with pasta`. Everyone takes a bag, and the soap was a coincidence. demo/main.stet is a longer example.

An item can be any value that can be a Map's key, such as a Text, an Int, a tuple, or your own record or variant. A basket is a list of items, in any order.

| Call | What it does |
|-|-|
| `Recommender<Item>.new(settings)` | Starts with no baskets. The settings can be left out. |
| `add(basket)` | Counts a basket. A repeated item counts once, and an empty basket is ignored. If it has more different items than `max_basket_size`, it fails with `BasketTooLarge`, and nothing changes. |
| `remove(basket)` | Undoes one `add` of the same items. If no such basket is held, it fails with `UnknownBasket`. |
| `recommend(basket, limit: 10, allow: test, fill: false)` | Returns suggestions, best first, with ties in the items' order. Each has an `item`, a `score` and its `supports`, strongest first. A support has an `item` from the basket, a `similarity`, `counts` and whether its pair is `believed`. For the neighbors of one item, pass just that item. `allow` is your own test of whether an item may be suggested, and can be left out. With `fill: true`, best sellers take any places that are left. |
| `recommend_with(basket, before, limit: 10, allow: test, fill: false)` | The same, for items that have no `<`. `before` breaks ties, as in `(a, b) => a.name < b.name`, and should put any two different items in an order. |
| `withhold(item)`, `release(item)`, `is_withheld(item)` | A withheld item is never suggested until it's released, even if it's in no basket yet. Withholding twice is the same as once, and releasing an item that isn't withheld does nothing. |
| `similarity(a, b)` | Returns a number from 0 to 1, which is the same in either order. It depends on the baskets' sizes as well as on the counts. |
| `counts(a, b)` | Returns how many baskets hold both items (`together`), `a` (`first`) and `b` (`second`), and how many there are (`baskets`). `count_together(a, b)`, `count(a)` and `basket_count()` return one at a time. |

## Filling five places
This shop only suggests believed pairs, withholds what's sold out, and leaves out what each shopper has dismissed. It fills any empty places with best sellers, and labels them.

```stet
import often/together { Recommender, Settings }

fn open_shop(orders: [List<Text>]) -> Recommender<Text> {
  var shop = Recommender<Text>.new(Settings { believed_only: true })
  for order in orders { shop.add(order) }
  shop.withhold("bag")  // It's never worth suggesting.
  shop
}

fn set_stock(edit shop: Recommender<Text>, item: Text, stock: Int) {
  if stock == 0 { shop.withhold(item) } else if item != "bag" { shop.release(item) }
}

fn five_places(shop: Recommender<Text>, cart: [Text], dismissed: Set<Text>) -> List<Text> {
  best = shop.recommend(cart, limit: 5, allow: item => not dismissed.has(item), fill: true)
  best.map(it => if it.supports.is_empty() { "{it.item} (Popular)" } else { it.item })
}
```

Ask for just the five. Items that are withheld or refused use up none of the limit, and the next best take their places, with the same scores and supports as ever.

- **A withheld item** is still counted, keeps its similarities, and supports other items when it's in the cart. It stays withheld however its baskets come and go.
- **`allow`** affects only its own request, and only the suggested items, never their supports. It can't bring back a withheld item. It's only asked about some items, and in no particular order, so it can't count them for a rule like "at most two sauces". For that, ask for the full ranking with a large `limit`, and cut it yourself.
- **With `believed_only`,** a pair that isn't believed has a similarity of 0, so it's no support and adds nothing to a score. The answer may then be short or empty, unless you ask for filling.
- **`fill: true`** affects only its own request. The usual suggestions come first, exactly as they would without it. The rest of the limit goes to the items that are in the most baskets now, most first, with ties in the items' order or by `before`. So an empty cart, or one with only a new product, gets your best sellers.
- **A filler** has a score of 0 and no supports, and only a filler has no supports. It needn't have met anything in the cart, and no setting stops an item from being one. An item that's in the cart, already in the answer, withheld or refused is skipped, and uses up no place. The answer is only short if the items run out.

**An item that's in every basket isn't a filler,** since it's never suggested. A bag that's in all but one would be the first filler, so withhold it.

**A real companion with too few orders isn't believed yet,** so `believed_only` leaves it out along with the luck. A new product, or a whole new shop, may get only fillers for a while. "Where a companion can't be told from luck" says how many orders it takes. To see what you'd lose, leave the setting off and look at each support's `believed`.

## Baskets that are too large
`BasketTooLarge` has the basket's `size`, which is how many different items it has, and the `limit`. Its message gives both. Catch it wherever your users make the baskets, since a failure that reaches `main` ends the program.

To edit a basket, add the new one first, and only then remove the old one. If the new one is refused, the old one still counts.

```stet
import often/together { BasketTooLarge, Recommender }

fn edit_playlist(edit radio: Recommender<Text>, before: [Text], after: [Text]) -> Bool {
  radio.add(after) catch BasketTooLarge(refusal) {
    Log.line("{refusal.size} songs are too many, as the limit is {refusal.limit}")
    return false
  }

  radio.remove(before)
  true
}
```

If that returns false, keep `before`, since it's still the basket to remove later.

The limit only decides what `add` accepts. If you lower it, larger baskets that are already held still count, and can still be removed. A basket that you ask about, or try to remove, can be of any size.

## How it scores
    by_count    = first × second / baskets
    fewest      = min(first × second's volume, second × first's volume) / the whole volume
    most        = the same, with max
    by_volume   = fewest, adjusted for each band of sizes, and for a main pair, as below
    excess      = together - max(by_count, by_volume)      the meetings beyond chance
    correlation = excess × baskets / √(first × (baskets - first) × second × (baskets - second))
    surprise    = excess / together
    mismatch    = the sum of excess² / (seen + predicted), over the four kinds of basket
    luck        = baskets × max((1 - surprise)² × exp(-mismatch), exp(-3 × excess))
    trust       = 1 / (1 + (shrinkage / excess)³ + shrinkage² × luck)
    similarity  = correlation × surprise × trust
    score       = √(the sum of the squares of the supports' similarities)

An item's volume is the sum of the sizes of the baskets that hold it, and the whole volume is that of all the baskets. A basket's size is how many different items it has.

Baskets are also counted in bands of size 1, 2 to 3, 4 to 7 and so on. `by_volume` starts at 0, and takes in each band that has any baskets, from the smallest. Below, the group is that band and all the smaller ones, and the `fewest` or `most` of a band or a group uses just its own counts and volumes. The first of these that fits applies:
1. The band's baskets have 128 items or more, or even the rarer item is sure to land in them, since its count in the group × the band's mean size is at least the group's volume. The band's `fewest` is added, with its whole volume raised by its smallest size.
2. Its baskets have 8 items or more. The band's `fewest` is added, with its whole volume raised by 32 times its smallest size, and by one for each basket. The sum is then kept between the group's `fewest` and `most`.
3. Otherwise `by_volume` becomes the group's `fewest`.

A basket is small if it has under 8 items. An item is a **mainstay** if most of its baskets are small, and it makes up much of the small baskets' volume: either its count in them is at least an eighth of that volume, or its volume in them is at least half. Two mainstays are a **main pair** if neither is in more than twice as many baskets as the other. For those, whatever `by_volume` has over `by_count` is then multiplied by 1 - share, where share is the lower of their two volumes in small baskets, over that of all small baskets. If either item's small baskets average three items or fewer, share is 1.

Each figure is rounded up to a multiple of 1 / the volume of all the baskets.

The four kinds of basket hold both items, just the first, just the second, or neither. `seen` is how many there are of a kind. `predicted` is that less the excess for both and neither, and that plus the excess for the other two.

- `by_count` and `by_volume` are how often chance would have the two items meet. `by_volume` allows for large orders, where best sellers meet everything. Step 1 keeps a few wholesale orders, or playlists of a whole library, from swamping the rest. Step 2 holds back an item that only large orders take, such as a crate or a free gift. If all the baskets are one size, `by_count` decides. Sizes count for less with a main pair, such as a burger and fries on a small menu, since their orders are larger just because they hold both.
- `surprise` is the share of the meetings that chance doesn't explain. It holds back an item that nearly everyone takes.
- `luck` is a rough measure of how readily some pair in a shop of this size would get such an excess by accident. It falls steeply as evidence builds up, so a best seller with hundreds of meetings comes ahead of an oddity with a handful.
- `trust` holds back a pair that has met only a few times, or may just have been lucky. With few baskets, every score is small, so compare scores with one another and not with a fixed number.

A pair is believed when it has a similarity, and shrinkage² × luck is below 1. With a shrinkage of 0, every similar pair is believed.

A pair has no similarity if it has met fewer than `min_together` times, or has no excess. So **an item that's in every basket is never suggested, and supports nothing.** Until the baskets differ from one another, there are no suggestions.

| Setting | Default | Raise it, or turn it on, to |
|-|-|-|
| `min_together` | 2 | Ignore pairs that have met only a few times. It's at least 1. |
| `shrinkage` | 5 | Favor pairs with more evidence. A pair keeps at most half of its similarity if its excess is `shrinkage`, or if its luck is 1 / `shrinkage`². With 0, neither thin evidence nor luck is discounted. |
| `believed_only` | false | Give a similarity of 0 to each pair that isn't believed. A believed pair's stays exactly as it is, and no count changes. |
| `max_basket_size` | 2,000 | Let `add` accept baskets with more different items. It's at least 1. Doubling it lets one basket take about four times the time and memory. |

Pass them as `Settings { min_together: 3 }`, or change one at any time, as in `shop.settings.shrinkage = 20`.

## Where a companion can't be told from luck
A pair is believed once its `luck` is below 1 / `shrinkage`². By default, that takes a `mismatch` of about 13 for a best seller in 30,000 orders, or 10 in 1,000. Short of that it's still suggested, but a luckier item may come first. With `believed_only`, it isn't suggested at all. The more popular a companion is, the more orders it needs, since chance already explains most of its meetings.

**Being believed doesn't put a companion first.** One that's a best seller anyway has a low score, so it can be outranked in the ways below. There are two remedies: withhold a crate or a bag, and turn `believed_only` on to keep luck out.

Take 30,000 orders, with milk in 70% of them and in 90% of those with cereal, and soap in 40.
- **Too few orders hide a companion.** Milk is believed from about 105 orders of cereal. With 50, it's behind soap that met the cereal twice.
- **Enough luck passes for a companion.** With 600 orders of cereal, milk is ahead of soap that met it 8 times. At 9, which chance gives less than once in a million, soap is first. So is a soap that met it in 6 of just 12 orders.

**With long playlists and a large catalog, luck often beats a believed hit.** Each song then meets thousands of rare ones, and some of those meet it in nearly all of their few playlists. Take 20,000 playlists of 10 to 120 draws from 50,000 songs, where 50 songs each pull a hit into six playlists in ten.
- **How often.** Luck is first for one to three in ten of the songs whose hit is believed. It has mostly met the song 4 to 6 times. For one song, a song that met it in its only 4 playlists is ahead of the hit that met it 1,281 times.
- **When.** It was 2 to 4 songs in 100 with up to 80 draws, none in 30,000 orders of 2 to 40 draws, and none with a catalog of 2,000. Twice the playlists left it at about one in ten. It didn't happen to companions that aren't hits.
- **The remedy.** Turn `believed_only` on. That leaves up to 5 songs in 100 whose luck was strong enough to be believed too.

A few meetings can also be enough for two rare items, even if the orders are identical. In that shop, candles that are in just 4 orders, all with caviar, come before the milk for a cart of cereal and caviar.

An item that goes with every product alike can still pass for a companion:
- **A bag, if some orders never take one.** Say that a tenth of the orders are a voucher and a card, and the rest take a bag, including the three in ten with pasta. Sauce that met the pasta 20 times is ahead of the bag in 40,000 orders, but behind it in 100,000. If the pasta is in six orders in ten, it and the bag look like a small shop's main pair, and the bag is ahead even in 1,000. Such a bag is believed, so `believed_only` keeps it, even where it drops a sauce that was ahead. Withhold the bag.
- **A crate that only large orders take, whether the orders are close in size or not.** Sizes within one band, or under 8, aren't told apart. So if only the larger orders of a band take a crate, it's a little similar to every common product, and that adds up over a cart.
  - **How often.** Take 30,000 orders of 2 to 40 draws from 2,000 products, with a crate in each of 25 items or more, where the companions are best sellers. The crate is first for about one small cart in ten (2 to 14 in 100). It's ahead of a believed companion for 5 to 10 carts in 100 with two draws, 13 to 21 with four, and about 30 with sixteen. More orders don't help.
  - **When.** It's worst if the crate starts in the middle of a band, as 25 is in that of 16 to 31. With four draws, it was ahead for 6 to 9 carts in 100 if it started at 20 items, up to 4 at 16, and none at 32. With orders that are all of about 17 to 30 items, it also happens to carts of one product. It didn't happen to companions that aren't best sellers.
  - **The remedy.** Withhold the crate. It's believed, so `believed_only` keeps it.
- **Any best seller, if most orders are one unrelated item,** as at a fuel station. The other products then all seem to go together. With 30,000 orders of 2 to 7 draws and 100,000 of just fuel, an unrelated best seller is ahead of a weak but believed companion for two to four in ten of the carts that hold another best seller. With 30,000 of fuel, it's none. `believed_only` doesn't help, so don't add the orders of just fuel.

If a pair's orders are larger than every other, and one of the two is also popular in small orders, they look like a crate and a best seller. Forty such orders are still believed. But take the 30,000 orders with milk, soap and 600 of cereal, each of two items. If the 540 with both cereal and milk have ten instead, milk falls behind the soap.

A pair that makes up much of a small shop's trade is found if it's a main pair, unless the orders' sizes explain nearly all of its meetings. The price is that two unrelated mainstays, which just share the larger orders, can be believed too, with a low score. If it isn't a main pair, and nearly every order of some size holds both, that size explains their meetings, and two chance meetings can come first. That happens to a burger and fries whose meal has 8 items or more, though not 7. It also happens if they only meet in a meal of five, which is the largest order and about a fifth of them all, while half of the burgers are sold without fries.

Meetings in baskets of 128 items or more are only compared with other baskets of about that size. So if one such basket is repeated and there's no other like it, it isn't taken for a bundle. Its items are still suggested for one another, but behind nearly everything else.

In a made-up grocer with orders of 2 to 40 items, 50 products each pull a best seller into six orders in ten. With 30,000 orders, that best seller is first for 48 to 50 of them. With 10,000 it's about 40, and with 3,000 about 15. A companion that's in more than nine orders in ten anyway looks like a bag, and can lose to luck even with thousands of meetings.

## Time and memory
Everything is in memory, so add your baskets and withhold your items again after a restart. `add` and `remove` visit every pair in the basket, so their cost grows with the square of its size. `recommend` visits every item that has met one in the basket.

On one core, 200,000 orders of ten items from 50,000 products take about 2 seconds to add and 450 MB to hold, and a recommendation then takes about 8 ms. It's about the same with 40,000 of them withheld, since an item is only looked up, and passed to `allow`, if it would be among the best so far.

Finding the supports visits those meetings at most once more, so you can ask for the full ranking. For a library of 20,000 songs, all 180,000 suggestions take about 0.2 seconds.

Filling looks at every product's count, and only when there's a place to fill. It takes as long as for the most products that you've held at one time. With 50,000 products, filling five places adds about 0.5 ms. That rises to about 1.5 ms if all are withheld, or 3 ms if all tie and were added in reverse order, plus the time that your `allow` takes. Listing all 50,000 as fillers takes about 20 ms.

A basket at the default limit, such as a playlist of 2,000 songs, takes about 0.1 seconds to add and 190 MB to hold. The limit is on each basket and not on their total, so about twenty such playlists with no songs in common fill 4 GB. If you raise the limit to 10,000, one playlist can take 3 seconds and 5 GB.

Memory follows the most that you hold at one time, however many baskets come and go. A catalog of 200,000 songs in albums of ten takes about 185 MB. Adding a playlist of 2,000 and removing it again peaks at about 385 MB, and so does doing that fifty times. What's freed is used for later baskets, and may not go back to the system.

A refusal's time and memory grow only with the length of the list. Refusing 100,000 items takes about 10 ms.

## What's proved
**Adding and removing**
- `add` refuses a basket exactly when it has more different items than the limit, and the failure has those two numbers. So one `add` never changes the counts of more items than the limit.
- Adding a basket raises the count of each of its items and pairs by exactly one, however often it repeats them. Removing it lowers the same counts by one. No other item's or pair's count changes.
- A basket that isn't empty can be removed just as many times as it was accepted, with its items in any order, and whatever the limit is by then.
- An `add` or a `remove` that's refused changes nothing.
- What the package records about the baskets' sizes always equals a recount of the baskets that are held.
- History makes no difference. The same baskets, settings and withheld items give exactly the same counts, similarities and answers from `recommend`, filled or not. So removing a basket that was just added restores them all. `max_basket_size` affects none of them.

**Every answer, including its fillers**
- It stays within your limit, and lists no item twice.
- It has no item that's in your basket, withheld, or refused by `allow`.
- An item that's in every basket is never suggested, and supports nothing.

**The usual suggestions,** which are those before any fillers
- They come best first, and their supports strongest first. Ties go in the items' order.
- None is missed. An item that's similar to one in your basket, and may be suggested, is only left out if `limit` others come ahead of it.
- A suggestion's supports are exactly the items of your basket whose `similarity` to it is above 0, each listed once. There's at least one, and the score comes from those similarities alone.
- Each support has the true counts, and the number that `similarity` returns. Its pair has met at least `min_together` times, and more often than `by_count` predicts.

**Withholding**
- `withhold` and `release` change only whether that one item is withheld. `add` and `remove` never change which items are.
- The usual suggestions are exactly the full ranking, with the withheld and refused items taken out, and then cut to your limit.

**Filling**
- Only a request that asks for filling gets it. A filled answer begins with exactly the answer without filling.
- Each filler has a score of 0 and no supports, and is in at least one basket that's held.
- The filler that's in the most baskets comes first. Ties go in the items' order.
- No best seller is missed. Unless a rule above keeps it out, an item is only left out if every place is taken, and every filler is in more baskets or wins the tie.

**Similarity and belief**
- A similarity is exactly the same in either order, and is from 0 to 1.
- Each support says truly whether its pair is believed. With a shrinkage of 0, every similar pair is.
- With `believed_only` on, a pair that isn't believed has a similarity of 0 and is never a support. Turning it on changes no count, and no believed pair's similarity, which is always above 0.

**Where the proofs stop**
- They don't say that the suggestions are good ones. They take the package's own figures for similarity, luck and scores as given, and would hold even if no pair were ever similar or believed. Those figures are only tested.
- They say nothing of time or memory, and only cover calls that return. Overflow, the package's own lookups, and that no score is a NaN are checked at run time.
- They're checked for Int items, and those about one call of `add`, `remove` or `recommend` for Text items too.
- They assume that `allow` always gives the same answer for an item.
- For `recommend_with`, they assume that `before` puts any two different items in an order, with no circles. That history makes no difference to `recommend_with` is only tested.
- That a similarity is from 0 to 1 is proved while the number of baskets, the sum of their sizes and `shrinkage` are each at most a billion. It assumes that `exp` of a number that isn't positive is from 0 to 1.

## What's only tested
- The wording of `BasketTooLarge`'s message, and that a list of up to 3 million items can be refused, asked about or offered for removal. The times and memory above are only measured.
- That the time for a full ranking follows the meetings of your basket's items. This is tried on generated libraries of thousands of songs, against asking about each song alone.
- That memory follows the most that's held at one time. This is tried on generated histories under a memory limit, and on the catalog of 200,000 songs.
- The values of similarities, luck and scores, and so which pairs are similar at all, and which are believed. These are compared with a model that recounts a plain list of baskets, in shops of 6 to 48 items, in one with a few far larger baskets, and in one with a crate.
- That a filled answer is the full ranking and then every filler, with the withheld and refused items taken out, and cut to the limit. This is compared with the same model.
- That two items with the same evidence get exactly the same score, whichever items of the basket it comes from. The model finds those ties from whole numbers, and not from the scores. What's proved is that a sum of squares doesn't depend on their order.
- That `believed_only` keeps the real companions and drops the luck. In two made-up grocers with 30,000 orders, all of about 800 companions keep their places, and none of about 1,700 unrelated items do. Luck can still be believed now and then.
- That a similarity is from 0 to 1 beyond a billion, and what the proof takes for granted of `exp`.
- That real companions outrank best sellers, nearly universal items and coincidences. The same goes for a best seller that is a real companion, which has to outrank chance meetings. This is tried on made-up grocers with orders of one size and of many, with and without a few huge ones or a crate, on generated small shops and menus, and on playlists with planted genres, hits and flukes. It has the limits under "Where a companion can't be told from luck". Their main examples are tested too, and the other figures there were only measured.

# Often Chosen Together

This Stet package suggests what goes with the things already chosen, for a shop, a playlist editor or a recipe planner. You add and remove baskets, and it counts which items occur together. Given a basket, it returns ranked additions, each with the items that support it and the counts behind them. It holds back items that are merely popular, and pairs that met by coincidence.

## Try it
From this folder, make a new program and add the package to it:

```sh
package=$PWD
stet new ../shop tool empty
cd ../shop
stet add "$package" often/together
```

Put this in src/main.stet:

```stet
import often/together { Recommender }

fn main() {
  var shop = Recommender<Text>.new()
  shop.add(["bag", "pasta", "sauce"])
  shop.add(["bag", "pasta", "sauce", "soap"])
  shop.add(["bag", "tea", "milk"])
  shop.add(["bag", "tea"])
  shop.remove(["tea", "bag"])

  for suggestion in shop.recommend(["pasta"]) {
    for support in suggestion.supports {
      Console.print("{suggestion.item}: {support.counts.together} times with {support.item}")
    }
  }
}
```

Then `stet run` prints:

```text
sauce: 2 times with pasta
```

The bag isn't suggested because everyone takes one, and the soap met the pasta only once. For a longer example, run `stet run demo/main.stet` in this folder.

## What you have to do
- **Withhold bags, crates and free gifts.** An item that's in every basket is never suggested, and supports nothing. But one that some orders lack can outrank a companion, which is an item that really goes with yours. It can also be the first best seller to fill an empty place.
- **Turn `believed_only` on to keep luck out,** above all with long playlists and a large catalog. A pair is believed when it has met too often for luck to be a likely cause. A real pair with few orders isn't believed yet, so a new product or a new shop may get no suggestions for a while. To see what you'd lose, leave the setting off and look at each support's `believed`.
- **Ask for filling if you have places to fill.** Otherwise an answer can be short or empty.
- **Don't add the orders of just one unrelated item if they're most of your trade,** as fuel is at a fuel station.
- **Catch `BasketTooLarge` wherever your users make the baskets,** since a failure that reaches `main` ends the program. Limit how many large baskets they can add too, since the package only limits each one.
- **Add your baskets and withhold your items again after a restart,** since everything is in memory.

This shop fills five places. It only suggests believed pairs, withholds what's sold out, leaves out what each shopper has dismissed, and labels the best sellers that take any empty places.

```stet
import often/together { Recommender, Settings }

fn open_shop(orders: [List<Text>]) -> Recommender<Text> {
  var shop = Recommender<Text>.new(Settings { believed_only: true })
  for order in orders { shop.add(order) }
  shop.withhold("bag")  // It's never worth suggesting.
  shop
}

fn set_stock(edit shop: Recommender<Text>, item: Text, stock: Int) {
  if stock == 0 { shop.withhold(item) } else if item != "bag" { shop.release(item) }
}

fn five_places(shop: Recommender<Text>, cart: [Text], dismissed: Set<Text>) -> List<Text> {
  best = shop.recommend(cart, limit: 5, allow: item => not dismissed.has(item), fill: true)
  best.map(it => if it.supports.is_empty() { "{it.item} (Popular)" } else { it.item })
}
```

To edit a basket, add the new one before you remove the old one. If the new one is refused, the old one still counts, and is still the one to remove later.

```stet
import often/together { BasketTooLarge, Recommender }

fn edit_playlist(edit radio: Recommender<Text>, before: [Text], after: [Text]) -> Bool {
  radio.add(after) catch BasketTooLarge(refusal) {
    Log.line("{refusal.size} songs are too many, as the limit is {refusal.limit}")
    return false
  }

  radio.remove(before)
  true
}
```

## The calls
An item can be any value that can be a Map's key, such as a Text, an Int, a tuple, or your own record or variant. A basket is a list of items in any order, and a repeated item counts once.

| Call | What it does |
|-|-|
| `Recommender<Item>.new(settings)` | Starts with no baskets. The settings can be left out. |
| `add(basket)` | Counts a basket, and ignores an empty one. One with more different items than `max_basket_size` fails with `BasketTooLarge`, whose fields and message give its `size` and the `limit`. |
| `remove(basket)` | Undoes one `add` of the same items. If no such basket is held, it fails with `UnknownBasket`. |
| `recommend(basket, limit: 10, allow: test, fill: false)` | Returns suggestions, best first. Each has an `item`, a `score` and its `supports`, most similar first. Ties go in the items' order. A support has an `item` from the basket, a `similarity`, `counts` and whether its pair is `believed`. Only the basket has to be given. |
| `recommend_with(basket, before, limit: 10, allow: test, fill: false)` | Does the same for items that have no `<`. `before` breaks ties, as in `(a, b) => a.name < b.name`, and should put any two different items in an order. |
| `withhold(item)`, `release(item)`, `is_withheld(item)` | Keep an item from being suggested until it's released, even if it's in no basket. It's still counted, and still supports others. Withholding twice is the same as once, and releasing an item that isn't withheld does nothing. |
| `similarity(a, b)` | Returns how well two items go together, from 0 to 1. |
| `counts(a, b)` | Returns how many baskets hold both items (`together`), `a` (`first`) and `b` (`second`), and how many there are (`baskets`). `count_together(a, b)`, `count(a)` and `basket_count()` return one at a time. |

**`allow`** is your own test of whether an item may be suggested in this request. It doesn't apply to supports, and can't bring back a withheld item. Refused and withheld items use up none of the limit. It's only asked about some items, and in no particular order, so it can't count them for a rule like "at most two sauces". For that, ask for the full ranking with a large `limit`, and cut it yourself.

**`fill: true`** gives the places that the usual suggestions leave to the items that are in the most baskets now, so even an empty cart gets your best sellers. Such a filler has a score of 0, and is the only kind of suggestion with no supports. It needn't have met anything in the cart, and no setting stops an item from being one.

Pass settings as `Settings { min_together: 3 }`, or change one at any time, as in `shop.settings.shrinkage = 20`.

| Setting | Default | What it does |
|-|-|-|
| `min_together` | 2 | A pair that has met fewer times has no similarity. It's at least 1. |
| `shrinkage` | 5 | A higher one favors pairs with more evidence. With 0, neither thin evidence nor luck is discounted. |
| `believed_only` | false | A pair that isn't believed has no similarity. |
| `max_basket_size` | 2,000 | `add` refuses a basket with more different items. It's at least 1. Larger baskets that are already held still count, and one that you ask about or remove can be of any size. |

## What's proved
The proofs cover the counts, and how an answer follows from the similarities. **They don't say that the suggestions are good ones.** They take the package's own figures for similarity, luck and scores as given, and would hold even if no pair were ever similar or believed.

**Adding and removing**
- `add` refuses a basket exactly when it has more different items than the limit, and the failure has those two numbers. An `add` or a `remove` that's refused changes nothing.
- Adding a basket raises the count of each of its items and pairs by exactly one, and removing it lowers them by one. No other item's or pair's count changes, and the record of the baskets' sizes always equals a recount.
- A basket that isn't empty can be removed just as many times as it was accepted, whatever the limit is by then.
- The same baskets, settings and withheld items give exactly the same counts, similarities and answers from `recommend`, whatever came before. `max_basket_size` affects none of them.
- `withhold` and `release` change only whether that one item is withheld, and `add` and `remove` never change which items are.

**Answers**
- An answer stays within your limit, and lists no item twice. It has no item that's in your basket, withheld or refused. An item that's in every basket is neither a suggestion nor a support.
- Without filling, it's exactly the full ranking, less the withheld and refused items, and cut to your limit. That ranking has every other item that's similar to one in your basket, in the order given above. The order of your basket's items makes no difference, and nor do repeats.
- A suggestion's supports are exactly the items of your basket whose `similarity` to it is above 0, and its score comes from those similarities alone. Each has the true counts and similarity. Its pair has met at least `min_together` times, and more often than `by_count`, below, predicts.
- Only a request that asks for filling gets it, and a filled answer begins with exactly the answer without it. Each filler has a score of 0 and no supports, and is in a basket that's held. They come in order of their counts, and then of the items. An item that may be one is only left out if every place is taken, and every filler comes ahead of it.

**Similarity and belief**
- A similarity is exactly the same in either order, and is from 0 to 1.
- Each support says truly whether its pair is believed. With a shrinkage of 0, every similar pair is.
- With `believed_only` on, a pair that isn't believed has a similarity of 0 and is never a support. Turning it on changes no count, and no believed pair's similarity, which is always above 0.

**Where the proofs stop**
- They only cover calls that return. Overflow, the package's own lookups, and that no score is a NaN are checked at run time.
- They're checked for Int items, and those about one call of `add`, `remove` or `recommend` for Text items too.
- They assume that `allow` always gives the same answer for an item, and that `before` puts any two different items in an order, with no circles.
- A similarity's range is proved while the number of baskets, the sum of their sizes and `shrinkage` are each at most a billion. That proof assumes that `exp` of a number that isn't positive is from 0 to 1.

## What's only tested
- **The figures.** Similarities, luck and scores, and so which pairs are similar or believed, are compared with a model that recounts a plain list of baskets. So are whole answers, filled or not, and ties between items with the same evidence. Its shops have 6 to 48 items, and some have a crate or a few far larger baskets.
- **That the suggestions are good.** Real companions outrank best sellers, nearly universal items and coincidences in made-up grocers, small shops, menus and playlists, apart from the limits below. The main examples of those limits are tested too, and their other figures were only measured.
- **That `believed_only` keeps the companions and drops the luck.** In each of two grocers with 30,000 orders, all of about 800 companions keep their places, and none of about 1,700 unrelated items do.
- **Time and memory.** Tests check that a full ranking's time follows the meetings of your basket's items, that memory follows the most that's held at one time, and that a list of 3 million items can be refused, asked about or offered for removal. The figures below are only measured.
- **The edges of the proofs.** Tests check that history makes no difference to `recommend_with`, a similarity's range beyond a billion, what's assumed of `exp`, and the wording of `BasketTooLarge`'s message.

## How it scores
    by_count    = first × second / baskets
    fewest      = min(first × second's volume, second × first's volume) / the whole volume
    most        = the same, with max
    by_volume   = fewest, adjusted for each band of sizes, and for a main pair, as below
    excess      = together - max(by_count, by_volume)      the meetings beyond chance
    correlation = excess × baskets / √(first × (baskets - first) × second × (baskets - second))
    surprise    = excess / together
    mismatch    = the sum of excess² / (seen + predicted), over the four kinds of basket
    luck        = baskets × max((1 - surprise)² × exp(-mismatch), exp(-3 × excess))
    trust       = 1 / (1 + (shrinkage / excess)³ + shrinkage² × luck)
    similarity  = correlation × surprise × trust
    score       = √(the sum of the squares of the supports' similarities)

A pair has no similarity if it has met fewer than `min_together` times, or has no excess. It's believed when it has a similarity, and shrinkage² × luck is below 1. With few baskets every score is small, so compare scores with one another and not with a fixed number.

- `by_count` and `by_volume` are how often chance would have the two items meet. `by_volume` allows for large orders, where best sellers meet everything.
- `surprise` is the share of the meetings that chance doesn't explain. It holds back an item that nearly everyone takes.
- The four kinds of basket hold both items, just the first, just the second, or neither. `seen` is how many there are of a kind. `predicted` is that less the excess for both and neither, and that plus the excess for the other two.
- `luck` is a rough measure of how readily some pair in a shop of this size would get such an excess by accident, and `trust` holds back a pair that has met only a few times or may have been lucky.

A basket's size is how many different items it has. An item's volume is the sum of the sizes of the baskets that hold it, and the whole volume is that of all the baskets.

Baskets are also counted in bands of size 1, 2 to 3, 4 to 7 and so on. `by_volume` starts at 0, and takes in each band that has any baskets, from the smallest. Below, the group is that band and all the smaller ones, and the `fewest` or `most` of a band or a group uses just its own counts and volumes. The first of these that fits applies:
1. The band's baskets have 128 items or more, or even the rarer item is sure to land in them, since its count in the group × the band's mean size is at least the group's volume. The band's `fewest` is added, with its whole volume raised by its smallest size.
2. Its baskets have 8 items or more. The band's `fewest` is added, with its whole volume raised by 32 times its smallest size, and by one for each basket. The sum is then kept between the group's `fewest` and `most`.
3. Otherwise `by_volume` becomes the group's `fewest`.

A basket is small if it has under 8 items. An item is a **mainstay** if most of its baskets are small, and it makes up much of the small baskets' volume: either its count in them is at least an eighth of that volume, or its volume in them is at least half. Two mainstays are a **main pair** if neither is in more than twice as many baskets as the other. For those, whatever `by_volume` has over `by_count` is then multiplied by 1 - share, where share is the lower of their two volumes in small baskets, over that of all small baskets. If either item's small baskets average three items or fewer, share is 1.

Each figure for `by_volume` is rounded up to a multiple of 1 / the volume of all the baskets.

Step 1 keeps a few wholesale orders from swamping the rest, and step 2 holds back an item that only large orders take. Sizes count for less with a main pair, such as a burger and fries on a small menu, since their orders are larger just because they hold both.

## Where a companion can't be told from luck
Being believed doesn't put a companion first. One that's a best seller anyway has a low score, since chance explains most of its meetings, so it's the likeliest to be outranked. Several examples here use a dairy with 30,000 orders of two items, where milk is in 70% of all orders and 90% of the 600 with cereal, and soap is in 40.

**Luck can come first.** The remedy is to turn `believed_only` on, which leaves only the luck that's strong enough to be believed.
- **A companion has too few orders.** The dairy's milk is believed from about 105 orders of cereal. With 50, it's behind soap that met the cereal twice, and `believed_only` drops both. In a grocer with orders of 2 to 40 items, where 50 products each pull a best seller into six orders in ten, that best seller is first for 48 to 50 of them with 30,000 orders, about 40 with 10,000, and about 15 with 3,000.
- **A companion is in more than nine orders in ten anyway.** It looks like a bag, and can lose to luck even with thousands of meetings.
- **A rival is very lucky.** The dairy's milk is ahead of soap that met the cereal 8 times, but not 9, which chance gives less than once in a million. It's also behind a soap that met the cereal in 6 of just 12 orders.
- **Two rare items meet a few times,** even in identical orders. Candles that are in just 4 orders, all with caviar, come before the milk for a cart of cereal and caviar.
- **Playlists are long and the catalog is large.** Take 20,000 playlists of 10 to 120 draws from 50,000 songs, where 50 songs each pull a hit into six playlists in ten. A rare song, mostly with just 4 to 6 meetings, is first for one to three in ten of the songs whose hit is believed, and for up to 5 in 100 with `believed_only`. Without that setting it was 2 to 4 in 100 with up to 80 draws, and didn't happen in 30,000 orders of 2 to 40 draws, with a catalog of 2,000, or to companions that aren't hits.

**An item that goes with every product alike can come first.** It's believed, so `believed_only` doesn't help.
- **Some orders never take a bag.** Say that a tenth of the orders are a voucher and a card, and the rest take a bag, including the three in ten with pasta. Sauce that met the pasta 20 times is ahead of the bag in 40,000 orders, but behind it in 100,000. If the pasta is in six orders in ten, it and the bag look like a main pair, and the bag is ahead even in 1,000. `believed_only` can even drop a sauce that was ahead, and keep the bag. Withhold the bag.
- **Only large orders take a crate,** whether the orders are close in size or not. Sizes within one band, or under 8, aren't told apart, so it's worst if the crate starts in the middle of a band. Take 30,000 orders of 2 to 40 draws from 2,000 products, with a crate in each of 25 items or more. The crate is first for 2 to 14 carts in 100. It's ahead of a believed best-selling companion for 5 to 10 carts in 100 with two draws, 13 to 21 with four, and about 30 with sixteen. More orders don't help, though it didn't happen to companions that aren't best sellers. Withhold the crate.
- **Most orders are one unrelated item,** so the other products all seem to go together. Take 30,000 orders of 2 to 7 draws, and 100,000 of just fuel. An unrelated best seller is ahead of a weak but believed companion for two to four in ten of the carts that hold another best seller. With 30,000 of fuel, it's none. Don't add the orders of just fuel.

**The orders' sizes can explain a real pair away,** and then a couple of chance meetings can come first. `believed_only` keeps those out, but no setting brings the pair back.
- **A pair's orders are larger than every other,** and one of the two is also popular in small orders, so they look like a crate and a best seller. Forty such orders are still believed. But if the dairy's 540 orders with both cereal and milk have ten items, milk falls behind the soap.
- **Nearly every order of some size holds both.** A small shop's burger and fries are found if their meal has 7 items, but not if it has 8 or more. They're also lost if they only meet in a meal of five, which is the largest order and about a fifth of them all, while half of the burgers are sold without fries. The price of finding a main pair at all is that two unrelated mainstays, which just share the larger orders, can be believed too, with a low score.
- **A bundle has 128 items or more.** Its meetings are only compared with other baskets of about that size. So if there's no other like it, its items are suggested for one another, but behind nearly everything else.

## Time and memory
`add` and `remove` visit every pair in the basket, so doubling its size takes about four times the time and memory. A refusal's cost grows only with the length of the list. `recommend` visits every item that has met one in the basket, and at most once more to find the supports. Filling looks at every product's count, and takes as long as for the most products that you've held at one time.

These figures are for one core, and vary with the machine. The large shop has 200,000 orders of ten items from 50,000 products.

| Job | Time | Memory |
|-|-|-|
| Adding the large shop's orders | 2 s | 450 MB |
| One recommendation there, with or without 40,000 products withheld | 10 to 14 ms | |
| Filling five places from 50,000 products | 0.3 ms, or 1 ms if all are withheld, or 2 ms if all tie | |
| Listing all 50,000 as fillers | 20 ms | |
| Ranking all 180,000 suggestions for a library of 20,000 songs | 0.2 s | |
| Adding a playlist of 2,000 songs | 0.1 s | 195 MB |
| Adding a playlist of 10,000, with the limit raised | 3 s | 5 GB |
| Refusing a playlist of 100,000 | 2 ms | |

About twenty playlists of 2,000 with no songs in common fill 4 GB. Memory follows the most that you hold at one time, however many baskets come and go. A catalog of 200,000 songs in albums of ten takes about 185 MB, and peaks at about 385 MB when a playlist of 2,000 is added and removed, whether once or fifty times. What's freed is used for later baskets, and may not go back to the system.

## Changing the package
Start from together.stet, which has the calls and their claims, and from NOTES.md, which has the rules that must always hold. `stet prove` checks the proofs, and `stet test --scripts` runs the tests and the full-sized shops. Built with `stet build`, test/large.stet and test/full_ranking.stet print most of the times above.

# Notes

## Open questions about the spec
- **Is a huge basket that's repeated a real bundle?** Forty copies of one 128-item basket, with no other basket near that size, look just like forty orders of a whole catalog. They're taken as the latter, so the basket's items rank behind a pair that met twice. Up to 127 items, it's a bundle. Believing larger ones would let a few wholesale orders push out every real companion.
- **Are a few identical orders of rare items chance, under rule 7?** They're taken as evidence, and each item of the cart adds to it. In 30,000 orders, 4 of caviar and candles outrank milk that met the cereal 540 times. In 1,000, just 2 orders do it to milk with 90, if the cart has 7 of their items. That may be one customer's repeated order. Discounting it would also hold back rare items that really go together.
- **Should a bag ever outrank a rare companion, under rule 6?** It does if enough orders never take one, or the companion is rare enough (README.md has figures). By the counts it's then just like milk that goes with cereal, so holding it back would cost rule 7. The alternative is for the caller to name such items, or to leave them out of the baskets, as it can today.
- **Is a best seller a companion if it only meets my item in the shop's largest orders, under rule 7?** If hundreds of orders hold both, and no other is that large, it's taken not to be (README.md has figures). A crate and a best seller have just the same counts. Believing such pairs put the crate first for up to four carts in ten in a made-up grocer.
- **Are the bands of sizes fine enough, under rule 6?** A crate for large orders is held back, but is still first for a few carts if nearly all the orders are in one band. Narrower bands should help, and would make `recommend` slower.
- **Should a basket's size have a limit?** It has none, so one playlist of 10,000 songs takes 5 GB, and a larger one could end the caller's program. The alternative is a setting above which `add` fails.

## Rules that must always hold
1. Removing a basket restores all counts exactly, and a removal that's refused changes nothing.
2. An item that's repeated in a basket counts once.
3. Nothing that's already in my basket is suggested to me.
4. A pair seen together fewer times than the minimum never supports a suggestion.
5. Every suggestion names the items of my basket that support it, with their true counts.
6. An item that's merely popular doesn't outrank a real companion, whether my orders are of one size or of many. That includes one that only large orders take.
7. A couple of chance meetings don't outrank a steady companion. Nor do a handful outrank a popular item that really goes with something in my basket, whether my orders are of one size or of many. README.md says where the orders can no longer tell a companion from luck.
8. An item that's in every basket is never suggested, and supports nothing.
9. A similarity is from 0 to 1, and the same in either order.
10. The same baskets give the same suggestions, whatever was added and removed along the way.

## Other rules that a user would notice
- Items in a query that have never been seen are ignored. If nothing in the basket has a similar item, the answer is empty: there's no falling back on best sellers.
- Items that avoid each other count as unrelated, so an item in the basket never counts against a suggestion.
- Two items whose supports have the same similarities tie, whichever items of the basket those are. Scores that come from different counts, and are equal only on paper, can differ in their last digit, and then the larger is first.
- An item's similarity to itself follows the same formula as any other, so it isn't 1.
- Supports of equal strength come in the items' order.
- Removing an empty basket always succeeds, and changes nothing.

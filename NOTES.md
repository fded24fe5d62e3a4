# Notes

## Open questions about the spec
- **How are similarities adjusted?** The spec gives no formula. We measure how much more often two items meet than chance would have them meet. So an item that's in every basket is similar to nothing: it's never suggested, and it supports no suggestion. If all the baskets are alike, nothing is suggested at all.
- **What is "the minimum"?** The caller sets it. It's 2 unless they say otherwise.
- **What if a basket that was never added is removed?** It's refused, since subtracting it would spoil the counts of other baskets.
- **Is an empty basket a basket?** We say no. Otherwise empty playlists and abandoned carts would make an item that's in every real basket look rarer than it is.

## Rules that must always hold
1. Removing a basket restores all counts exactly, and a removal that's refused changes nothing.
2. An item that's repeated in a basket counts once.
3. Nothing that's already in my basket is suggested to me.
4. A pair seen together fewer times than the minimum never supports a suggestion.
5. Every suggestion names the items of my basket that support it, with their true counts.
6. Neither an item that nearly everyone takes nor a one-time coincidence outranks a real companion.
7. The same baskets give the same suggestions, whatever was added and removed along the way.

## Other rules that a user would notice
- Items in a query that have never been seen are ignored. If nothing in the basket has a similar item, the answer is empty: there's no falling back on best sellers.
- Items that avoid each other count as unrelated, so an item in the basket never counts against a suggestion.
- Supports of equal strength come in the items' order.
- Removing an empty basket always succeeds, and changes nothing.

# Notes

## Rules that must always hold
1. A basket is refused exactly when it has more different items than the limit. One that was accepted can always be removed, whatever the limit is by then, and that restores all counts exactly. An addition or a removal that's refused changes nothing.
2. An item that's repeated in a basket counts once.
3. Nothing that's already in my basket is suggested to me.
4. A pair seen together fewer times than the minimum never supports a suggestion.
5. Every suggestion names the items of my basket that support it, with their true counts. A filler has no supports, and a score of 0.
6. An item that's merely popular doesn't outrank a real companion, whether my orders are of one size or of many, unless the counts can't tell them apart. README.md lists the known cases under "Where a companion can't be told from luck".
7. A couple of chance meetings don't outrank a steady companion, even where that pair makes up much of a small shop's trade, except in the cases that README.md lists in the same section. With `believed_only` on, only luck that's strong enough to be believed can outrank one.
8. An item that's in every basket is never suggested, even as a filler, and supports nothing.
9. A similarity is from 0 to 1, and the same in either order.
10. The same baskets, settings and withheld items give the same answer to the same request, whatever was added, removed, withheld and released along the way.
11. My answer is exactly the full ranking, followed by every filler if my own request asks for them, less the items that are withheld or that my request's test refuses, and then cut to my limit. It lists no item twice. A filler is in at least one of the baskets that are held now, and the one that's in the most comes first. Ties go in the items' order, or the one that I supply.
12. Withholding an item changes no count, similarity or support, and lasts until I release it, however its baskets come and go.
13. A pair is believed when it has a similarity, and its luck times the square of the shrinkage is below 1. Each support says whether its pair is. With `believed_only` on, a pair that isn't believed has a similarity of 0 and never supports a suggestion, and a believed pair has the same similarity as with it off.
14. The memory in use follows the most that I've held at one time, and not how many baskets have come and gone.
15. The time to explain a ranking grows with the meetings of my basket's items, and not with my basket's size times the number of suggestions.

## Other rules that a user would notice
- Items in a query that have never been seen are ignored.
- Items that avoid each other count as unrelated, so an item in the basket never counts against a suggestion.
- Two items whose supports have the same similarities tie, whichever items of the basket those are. Scores that come from different counts, and are equal only on paper, can differ in their last digit, and then the larger is first.
- An item's similarity to itself follows the same formula as any other, so it isn't 1.
- Removing an empty basket always succeeds, and changes nothing.

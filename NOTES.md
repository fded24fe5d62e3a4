# Notes

## Open questions about the spec
- Should a small shop's main pair be found if its meal has 8 items or more? Rule 7 asks for a pair that makes up much of the trade, but by the counts that one looks just like two best sellers in large orders, which rule 6 holds back. Rule 6 is kept, so two chance meetings can outrank it. README.md lists this among the limits.

## Rules that must always hold
1. Removing a basket restores all counts exactly, and a removal that's refused changes nothing.
2. An item that's repeated in a basket counts once.
3. Nothing that's already in my basket is suggested to me.
4. A pair seen together fewer times than the minimum never supports a suggestion.
5. Every suggestion names the items of my basket that support it, with their true counts. A filler has no supports, and a score of 0.
6. An item that's merely popular doesn't outrank a real companion, whether my orders are of one size or of many, unless the counts can't tell them apart. That's known to happen in three ways. A crate that only large orders take can outrank a companion that's a best seller, whatever the orders' sizes, unless I withhold it. A bag that some orders never take can outrank a companion that's in only a small share of my item's orders, unless I withhold it. And where most orders are one unrelated item, any best seller can outrank a weak companion. README.md says when and how often, under "Where a companion can't be told from luck".
7. A couple of chance meetings don't outrank a steady companion, even where that pair makes up much of a small shop's trade. That doesn't cover a companion with too few orders to be believed, or one whose meetings the orders' sizes or its own popularity nearly all explain. A handful of chance meetings can outrank even a believed companion that's a best seller, and often do with long playlists from a large catalog. With `believed_only` on, only luck that's strong enough to be believed can. README.md says when and how often, in the same section.
8. An item that's in every basket is never suggested, even as a filler, and supports nothing.
9. A similarity is from 0 to 1, and the same in either order.
10. The same baskets, settings and withheld items give the same answer to the same request, whatever was added, removed, withheld and released along the way.
11. A basket is refused exactly when it has more different items than the limit, and a refusal changes nothing.
12. A basket that was accepted can always be removed, whatever the limit is by then, and that restores all counts exactly.
13. An item that's withheld, or that my request's test refuses, is never suggested, even as a filler. My answer is exactly the full ranking, followed by every filler if I asked for them, with those items taken out, and then cut to my limit.
14. Withholding an item changes no count, similarity or support, and lasts until I release it, however its baskets come and go.
15. A pair is believed when it has a similarity, and its luck times the square of the shrinkage is below 1. Each support says whether its pair is.
16. With `believed_only` on, a pair that isn't believed has a similarity of 0 and never supports a suggestion, and a believed pair's similarity stays exactly as it is.
17. An answer is only filled if its own request asks for that. A filled answer begins with exactly the answer that I'd get without filling, stays within my limit, and lists no item twice.
18. No filler takes the place of another that may be suggested and is in more baskets. Ties go in the items' order, or the one that I supply. Only the baskets that are held now count, and an item that's in none isn't a filler.
19. The memory in use follows the most that I've held at one time, and not how many baskets have come and gone.
20. The time to explain a ranking grows with the meetings of my basket's items, and not with my basket's size times the number of suggestions.

## Other rules that a user would notice
- Items in a query that have never been seen are ignored. If nothing in the basket has a similar item, the answer is empty, unless the request asks for filling.
- Items that avoid each other count as unrelated, so an item in the basket never counts against a suggestion.
- Two items whose supports have the same similarities tie, whichever items of the basket those are. Scores that come from different counts, and are equal only on paper, can differ in their last digit, and then the larger is first.
- An item's similarity to itself follows the same formula as any other, so it isn't 1.
- Supports of equal strength come in the items' order.
- Removing an empty basket always succeeds, and changes nothing.

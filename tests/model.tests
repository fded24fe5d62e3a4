// Compares the package with a model that keeps a plain list of baskets, and recounts it for every
// question.

import random
import together { BasketTooLarge, Counts, Recommender, Settings, Suggestion, UnknownBasket }

// With so few items, baskets often overlap, and items often leave and come back.
const few_items = 6

// The items are the numbers below `item_count`.
type Model {
  item_count: Size,
  settings: Settings,
  baskets: List<Set<Int>> = [],
  withheld: List<Int> = [],
}

fn Model.add(edit self, basket: [Int]) {
  if basket.size > 0 { @baskets.push(Set.of(basket)) }
}

// What `add` should fail with, if the basket has more different items than the limit.
fn Model.refusal(self, basket: [Int]) -> BasketTooLarge? {
  size = List.filled_by(@item_count, item => item).count(item => basket.has(item))
  limit = @settings.max_basket_size
  if size > limit { BasketTooLarge { size, limit } } else { none }
}

fn Model.remove(edit self, basket: [Int]) -> Bool {
  if basket.size == 0 { return true }
  at = @baskets.find(Set.of(basket)) else return false
  _ = @baskets.remove(at)
  true
}

fn Model.counts(self, a: Int, b: Int) -> Counts {
  Counts {
    together: @baskets.count(held => held.has(a) and held.has(b)),
    first: @baskets.count(held => held.has(a)),
    second: @baskets.count(held => held.has(b)),
    baskets: @baskets.size,
  }
}

// The meetings in these baskets if each `a` or each `b` fell on any of so many places at random,
// with the lower figure first. They're counted in `parts` of a meeting, and rounded up.
fn landings(baskets: [Set<Int>], a: Int, b: Int, places: Int, parts: Int) -> List<Int> {
  with_a = baskets.filter(held => held.has(a))
  with_b = baskets.filter(held => held.has(b))
  [with_a.size * volume(with_b), with_b.size * volume(with_a)]
    .map(hits => if places == 0 { 0 } else { (hits * parts).ceil_div(places) })
    .sorted()
}

fn volume(baskets: [Set<Int>]) -> Int { baskets.sum(held => held.size) }

// Whether most of the item's baskets have under 8 items, and either the item is an eighth of the
// volume of all such baskets, or its own are half of it.
fn Model.is_mainstay(self, item: Int) -> Bool {
  small = @baskets.filter(held => held.size < 8)
  own = small.filter(held => held.has(item))
  own.size > @baskets.count(held => held.size >= 8 and held.has(item))
    and (own.size >= volume(small).ceil_div(8) or volume(own) >= volume(small) - volume(own))
}

// The meetings beyond those that the baskets' sizes explain, with the bands taken as the README
// says. They're times the whole volume, since a small difference of floats would lose its
// precision.
fn Model.beyond_landings(self, a: Int, b: Int) -> Int {
  parts = volume(@baskets)
  var by_volume = 0
  for least in [1, 2, 4, 8, 16, 32, 64, 128, 256] {
    group = @baskets.filter(held => held.size < 2 * least)
    band = group.filter(held => held.size >= least)
    if band.is_empty() { continue }
    rarer = min(group.count(held => held.has(a)), group.count(held => held.has(b)))
    pooled = landings(group, a, b, volume(group), parts)
    if least >= 128 or rarer * volume(band) >= volume(group) * band.size {
      by_volume += landings(band, a, b, volume(band) + least, parts)[0]
    } else if least >= 8 {
      by_volume += landings(band, a, b, volume(band) + 32 * least + band.size, parts)[0]
      by_volume = by_volume.clamp(pooled[0], pooled[1])
    } else {
      by_volume = pooled[0]
    }
  }

  counts = @counts(a, b)
  are_similarly_common = counts.first <= 2 * counts.second and counts.second <= 2 * counts.first
  if are_similarly_common and @is_mainstay(a) and @is_mainstay(b) {
    small = @baskets.filter(held => held.size < 8)
    own = [a, b].map(item => small.filter(held => held.has(item)))
    others = volume(small) - min(volume(own[0]), volume(own[1]))
    kept = if own.all(baskets => volume(baskets) > 3 * baskets.size) { others } else { 0 }
    by_count = (counts.first * counts.second * parts).ceil_div(counts.baskets)
    by_volume = min(by_volume, by_count + ((by_volume - by_count) * kept).ceil_div(volume(small)))
  }

  counts.together * parts - by_volume
}

// The textbook phi coefficient of a two by two table, less the part that the baskets' sizes
// explain, and discounted as the README says. It comes with the pair's luck, and is none if the
// pair has no similarity.
fn Model.similarity_and_luck(self, a: Int, b: Int) -> (F64, F64)? {
  both = @baskets.count(held => held.has(a) and held.has(b))
  only_a = @baskets.count(held => held.has(a) and not held.has(b))
  only_b = @baskets.count(held => held.has(b) and not held.has(a))
  neither = @baskets.count(held => not held.has(a) and not held.has(b))
  if both < @settings.min_together or both * neither <= only_a * only_b { return none }
  margins = (both + only_a) * (both + only_b) * (neither + only_a) * (neither + only_b)
  phi = F64(both * neither - only_a * only_b) / F64(margins).sqrt()
  over_count = F64(both * neither - only_a * only_b) / F64(@baskets.size)
  excess = min(over_count, F64(@beyond_landings(a, b)) / F64(volume(@baskets)))
  if excess <= 0.0 { return none }
  correlation = phi * excess / over_count
  chance = F64(both) - excess
  var mismatch = 0.0
  for seen in [both, neither] { mismatch += excess.powi(2) / (2.0 * F64(seen) - excess) }
  for seen in [only_a, only_b] { mismatch += excess.powi(2) / (2.0 * F64(seen) + excess) }
  luck = F64(@baskets.size) / min(mismatch + 2.0 * (F64(both) / chance).ln(), 3.0 * excess).exp()
  shrinkage = F64(@settings.shrinkage)
  doubt = (shrinkage / excess).powi(3) + shrinkage * shrinkage * luck
  (correlation * (excess / F64(both)) / (1.0 + doubt), luck)
}

fn Model.similarity(self, a: Int, b: Int) -> F64 {
  if @settings.believed_only and not @is_believed(a, b) { return 0.0 }
  (similarity, _) = @similarity_and_luck(a, b) else return 0.0
  similarity
}

fn Model.is_believed(self, a: Int, b: Int) -> Bool {
  (_, luck) = @similarity_and_luck(a, b) else return false
  luck * F64(@settings.shrinkage * @settings.shrinkage) < 1.0
}

fn Model.supporters(self, basket: [Int], item: Int) -> List<Int> {
  if basket.has(item) { return [] }
  Set.of(basket).keys().filter(chosen => @similarity(chosen, item) > 0.0).sorted()
}

fn Model.score(self, basket: [Int], item: Int) -> F64 {
  var squares = 0.0
  for chosen in @supporters(basket, item) { squares += @similarity(chosen, item).powi(2) }
  squares.sqrt()
}

// Every item that could follow these suggestions, with those in the most baskets first.
fn Model.fillers(self, basket: [Int], suggested: [Int]) -> List<Int> {
  @baskets
    .flat_map(held => held.keys())
    .group_by(item => item)
    .filter_map((item, copies) => {
      is_skipped = basket.has(item) or suggested.has(item) or @withheld.has(item)
      if is_skipped or copies.size == @baskets.size { none } else { (-copies.size, item) }
    })
    .sorted()
    .map(((_, item)) => item)
}

// The whole numbers that a pair's similarity depends on, in an order that's the same for both.
fn Model.evidence(self, a: Int, b: Int) -> List<Int> {
  counts = @counts(a, b)
  [counts.together, @beyond_landings(a, b)] + [Int(counts.first), Int(counts.second)].sorted()
}

// The model rounds in other places than the package does.
fn is_close(a: F64, b: F64) -> Bool { (a - b).abs() <= 1e-12 * b }

fn expect_same_counts(real: Recommender<Int>, model: Model) {
  for a in 0..model.item_count {
    expect real.is_withheld(a) == model.withheld.has(a)
    for b in 0..model.item_count {
      expect real.counts(a, b) == model.counts(a, b)
      expect is_close(real.similarity(a, b), model.similarity(a, b))
    }
  }
}

// A suggestion or a support. Only `given` comes from the package, and the rest is the model's.
type Place { item: Int, given: F64, worth: F64, evidence: List<List<Int>> }

// The model says which places tie, from whole numbers, so that rounding can't hide a tie.
fn expect_ranked(places: [Place]) {
  for at, later in places {
    for earlier in places[..at] {
      expect earlier.worth > later.worth or is_close(earlier.worth, later.worth)
      if earlier.evidence == later.evidence {
        expect earlier.item < later.item and earlier.given == later.given
      }
    }
  }
}

fn expect_explained(suggestion: Suggestion<Int>, model: Model, basket: [Int]) {
  supports = suggestion.supports
  expect supports.map(support => support.item).sorted() == model.supporters(basket, suggestion.item)
  expect supports.map(support => (-support.similarity, support.item)).is_sorted()
  expect_ranked(supports.map(support => Place {
    item: support.item,
    given: support.similarity,
    worth: model.similarity(support.item, suggestion.item),
    evidence: [model.evidence(support.item, suggestion.item)],
  }))

  var squares = 0.0
  for support in supports {
    expect support.counts == model.counts(support.item, suggestion.item)
    expect is_close(support.similarity, model.similarity(support.item, suggestion.item))
    expect support.believed == model.is_believed(support.item, suggestion.item)
    squares += support.similarity.powi(2)
  }

  expect is_close(suggestion.score, squares.sqrt())
}

// A test only takes items out of the answer. Each bit of `refused` stands for every third item.
fn expect_same_when_refusing(real: Recommender<Int>, basket: [Int], all: [Suggestion<Int>]) {
  for refused in 0..8 {
    left = all.filter(suggestion => is_allowed(suggestion.item, refused))
    for limit in 0..=all.size {
      expect real.recommend(basket, limit, item => is_allowed(item, refused))
        == left.first_items(limit)
    }
  }
}

// A filled answer is the usual one and then the model's fillers, less what's refused, and cut to
// the limit.
fn expect_filled(real: Recommender<Int>, model: Model, basket: [Int], usual: [Suggestion<Int>]) {
  fillers = model.fillers(basket, usual.map(suggestion => suggestion.item))
  all = usual + fillers.map(item => Suggestion { item, score: 0.0, supports: [] })
  for refused in [0, 1, 6] {
    left = all.filter(suggestion => is_allowed(suggestion.item, refused))
    for limit in List.filled_by(usual.size + 4, at => at) + [all.size + 1] {
      expect real.recommend(basket, limit, item => is_allowed(item, refused), fill: true)
        == left.first_items(limit)
    }
  }
}

fn is_allowed(item: Int, refused: Int) -> Bool { ((refused >> (item % 3)) & 1) == 0 }

// Returns how many suggestions were compared.
fn expect_same_suggestions(real: Recommender<Int>, model: Model, basket: [Int]) -> Int {
  all = real.recommend(basket, model.item_count)
  supported = List
    .filled_by(model.item_count, item => item)
    .filter(item => not model.supporters(basket, item).is_empty() and not model.withheld.has(item))

  expect all.map(suggestion => suggestion.item).sorted() == supported
  expect all.map(suggestion => (-suggestion.score, suggestion.item)).is_sorted()
  expect_ranked(all.map(suggestion => Place {
    item: suggestion.item,
    given: suggestion.score,
    worth: model.score(basket, suggestion.item),
    evidence: model.supporters(basket, suggestion.item)
      .map(chosen => model.evidence(chosen, suggestion.item))
      .sorted(),
  }))

  for suggestion in all { expect_explained(suggestion, model, basket) }
  for limit in 0..all.size { expect real.recommend(basket, limit) == all[..limit] }
  expect_same_when_refusing(real, basket, all)
  expect_filled(real, model, basket, all)

  // Another history that leads to the same baskets gives the same answer, to the last bit.
  // Its limit takes them all, and makes no difference either.
  var fresh = Recommender<Int>.new(Settings { ..model.settings, max_basket_size: Int.max_value() })
  for held in reverse model.baskets { fresh.add(held.keys().reversed()) }
  full = fresh.recommend(basket, model.item_count)
  expect full.filter(suggestion => not model.withheld.has(suggestion.item)) == all
  for item in reverse model.withheld { fresh.withhold(item) }
  expect fresh.recommend(basket.reversed(), model.item_count) == all
  all.size
}

type FewItem = Int where 0 <= it < few_items
type SmallLimit = Int where 1 <= it <= few_items

type Step =
  | add(List<u8>)
  | remove(List<u8>)
  | remove_held(u8)
  | recommend(List<u8>)
  | set_limit(SmallLimit)
  | set_believed_only(Bool)
  | withhold(FewItem)
  | release(FewItem)

fn items_of(picks: [u8]) -> List<Int> { picks.map(pick => Int(pick) % few_items) }

// Takes each step in both, and returns how many suggestions were compared.
fn compare(settings: Settings, steps: [Step]) -> Int {
  var real = Recommender<Int>.new(settings), model = Model { item_count: few_items, settings }
  var compared = 0
  for step in steps {
    match step {
      :add(picks) => if model.refusal(items_of(picks)) is some(refusal) {
        before = real
        expect real.add(items_of(picks)) fails error and error == refusal
        expect real == before
      } else {
        real.add(items_of(picks))
        model.add(items_of(picks))
      }
      :remove(picks) => if model.remove(items_of(picks)) {
        real.remove(items_of(picks))
      } else {
        expect real.remove(items_of(picks)) fails UnknownBasket {}
      }
      :remove_held(pick) => if model.baskets.size > 0 {
        held = model.baskets.remove(Int(pick) % model.baskets.size)
        real.remove(held.keys().reversed())
      }
      :recommend(picks) => compared += expect_same_suggestions(real, model, items_of(picks))
      :set_limit(limit) => {
        real.settings.max_basket_size = limit
        model.settings.max_basket_size = limit
      }
      :set_believed_only(is_on) => {
        real.settings.believed_only = is_on
        model.settings.believed_only = is_on
      }
      :withhold(item) => {
        real.withhold(item)
        model.withheld.push(item)
      }
      :release(item) => {
        real.release(item)
        model.withheld.retain(other => other != item)
      }
    }

    expect_same_counts(real, model)
  }

  compared
}

type SmallMinimum = Int where 1 <= it <= 3

test "it agrees with the model" (minimum: SmallMinimum, shrinkage: u8, steps: List<Step>) {
  _ = compare(Settings { min_together: minimum, shrinkage }, steps)
}

// Generated runs are short, and few of their pairs get past the minimum.
fn long_run() -> List<Step> {
  var rng = random.new(7)
  List.filled_by(600, _ => {
    picks = List.filled_by(rng.below(6), _ => u8(rng.below(few_items)))
    match rng.below(8) {
      0..=2 => Step.add(picks)
      3 => Step.remove(picks)
      4 | 5 => Step.remove_held(u8(rng.below(256)))
      else => Step.recommend(picks)
    }
  })
}

test "it agrees with the model over a long run" {
  expect compare(Settings { min_together: each(1, 2, 3) }, long_run()) >= 50
}

// Fewer pairs meet under a low limit, so it takes twice the steps to compare enough suggestions.
test "it agrees with the model over a long run in which the limit goes up and down" {
  var steps = List<Step>()
  for at, step in long_run() + long_run() {
    if at % 20 == 0 { steps.push(:set_limit([5, 1, 3, 4, 2][at / 20 % 5])) }
    steps.push(step)
  }

  expect compare(Settings { min_together: each(1, 2) }, steps) >= 50
}

test "it agrees with the model over a long run in which items are withheld and released" {
  var rng = random.new(8), steps = List<Step>()
  for step in long_run() + long_run() {
    match rng.below(10) {
      0 => steps.push(:withhold(rng.below(few_items)))
      1 | 2 => steps.push(:release(rng.below(few_items)))
      else => {}
    }

    steps.push(step)
  }

  expect compare(Settings { min_together: 1 }, steps) >= 50
}

// The items stand in five rings of four, and each basket is added at every turn of the rings. So
// for a cart of whole rings, another ring's items have the same evidence, each in its own order.
test "it agrees with the model in a shop that's full of ties" {
  var rng = random.new(each(0..12))
  settings = Settings { min_together: 1, shrinkage: each(0, 5) }
  var real = Recommender<Int>.new(settings), model = Model { item_count: 20, settings }
  for _ in 0..10 {
    basket = List.filled_by(2 + rng.below(3), _ => rng.below(model.item_count))
    for _ in 0..=rng.below(3) {
      for turn in 0..4 {
        turned = basket.map(item => item / 4 * 4 + (item + turn) % 4)
        real.add(turned)
        model.add(turned)
      }
    }
  }

  expect expect_same_suggestions(real, model, List.filled_by(8, item => item)) >= 4
}

// Most items are missing from most baskets here, and there are more candidates than a small limit.
test "it agrees with the model in a shop of many items" {
  var rng = random.new(each(0..3))
  settings = Settings { min_together: each(1, 2) }
  var real = Recommender<Int>.new(settings), model = Model { item_count: 48, settings }
  var compared = 0
  for round in 0..6 {
    for _ in 0..60 {
      basket = List.filled_by(rng.below(8), _ => rng.below(1 + rng.below(model.item_count)))
      real.add(basket)
      model.add(basket)
    }

    cart = List.filled_by(12, _ => rng.below(model.item_count))
    compared += expect_same_suggestions(real, model, cart)

    // Every other round, nearly all of the items leave.
    while model.baskets.size > if round % 2 == 0 { 50 } else { 3 } {
      real.remove(model.baskets.swap_remove(rng.below(model.baskets.size)).keys())
    }

    expect_same_counts(real, model)
  }

  expect compared >= 50
}

// Each even item brings the next one with it, some more often than others. So as the baskets come
// in, one pair after another is believed, and the rest meet by luck.
test "it agrees with the model as pairs come to be believed" {
  var rng = random.new(each(0..2))
  settings = Settings { shrinkage: each(1, 5) }
  var real = Recommender<Int>.new(settings), model = Model { item_count: 16, settings }
  var kept = 0, dropped = 0
  for _ in 0..10 {
    for _ in 0..40 {
      drawn = List.filled_by(1 + rng.below(3), _ => 2 * rng.below(8))
      basket = drawn + drawn.filter(item => rng.below(16) < 2 + item).map(item => item + 1)
      real.add(basket)
      model.add(basket)
    }

    cart = List.filled_by(5, _ => rng.below(model.item_count))
    for is_on in [false, true] {
      real.settings.believed_only = is_on
      model.settings.believed_only = is_on
      expect_same_counts(real, model)
      compared = expect_same_suggestions(real, model, cart)
      if is_on { kept += compared }
      dropped += if is_on { -compared } else { compared }
    }
  }

  expect kept >= 5 and dropped >= 5
}

// Only the first few items are compared. The others fill out the large baskets, each in just one.
test "it agrees with the model when a few baskets are far larger than the rest" {
  var rng = random.new(each(0..4))
  var real = Recommender<Int>.new(), model = Model { item_count: 12, settings: Settings {} }
  var compared = 0
  for round, others in [5, 20, 140, 60, 300, 110, 200, 40] {
    var baskets = List.filled_by(20, _ => List.filled_by(3, _ => rng.below(1 + rng.below(12))))
    filler = List.filled_by(others, at => 1000 * (round + 1) + at)
    baskets.push(List.filled_by(12, _ => rng.below(12)) + filler)
    for basket in baskets {
      real.add(basket)
      model.add(basket)
    }

    for _ in 0..5 {
      real.remove(model.baskets.swap_remove(rng.below(model.baskets.size)).keys())
    }

    expect_same_counts(real, model)
    compared += expect_same_suggestions(real, model, List.filled_by(4, _ => rng.below(12)))
  }

  expect compared >= 10
}

// Item 0 is only in large baskets, and 1 often brings 2. The items from 1,000 fill out the baskets,
// each in just one.
test "it agrees with the model when an item is only in large baskets" {
  var rng = random.new(each(0..2))
  var real = Recommender<Int>.new(), model = Model { item_count: 5, settings: Settings {} }
  for order in 1..=600 {
    size = 1 + rng.below(1 + rng.below(40))
    var basket = List.filled_by(size, at => {
      if rng.below(8) == 0 { 1 + rng.below(1 + rng.below(4)) } else { 1000 * order + at }
    })

    if basket.has(1) and rng.below(2) == 0 { basket.push(2) }
    if size >= 12 { basket.push(0) }
    real.add(basket)
    model.add(basket)
  }

  expect_same_counts(real, model)
  expect expect_same_suggestions(real, model, [1, 3]) >= 1
}

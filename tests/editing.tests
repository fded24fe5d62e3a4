// The README's way to edit a basket loses nothing.

import together { BasketTooLarge, Recommender, Settings }

fn edit_playlist(edit radio: Recommender<Text>, before: [Text], after: [Text]) -> Bool {
  radio.add(after) catch BasketTooLarge(refusal) {
    Log.line("{refusal.size} songs are too many, as the limit is {refusal.limit}")
    return false
  }

  radio.remove(before)
  true
}

test "a playlist that grows past the limit stays as it was, and can be edited again" {
  var radio = Recommender<Text>.new(Settings { max_basket_size: 3 })
  radio.add(["a", "b"])
  expect not edit_playlist(edit radio, ["a", "b"], ["a", "b", "c", "d"])
  expect radio.count_together("a", "b") == 1 and radio.count("c") == 0
  expect edit_playlist(edit radio, ["a", "b"], ["a", "c", "d"])
  expect radio.count_together("a", "d") == 1 and radio.count("b") == 0
  expect radio.basket_count() == 1
}

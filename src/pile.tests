import ./fixtures { diary_day }

// Lives through the diary's days, and ends each of them.
fn Pile.live(edit self, diary: Str) {
  for letter in diary.bytes {
    for observation in diary_day(letter) { @observe(observation) }
    @advance_to(@today + 1)
  }
}

fn pile_after(batch: BatchId, diary: Str) -> Pile {
  var pile = Pile.fresh(batch, 0)
  pile.live(diary)
  pile
}

test "a pile that has qualified stays qualified as it cools" {
  pile = pile_after(0, "cTTTTThhhhhhhhhhhhccc")
  expect pile.passes() and pile.batches[0].periods == [1]
}

test "a late cold reading spoils the fifteenth day" {
  var pile = pile_after(0, "TTTTThhhhhhhhh")
  pile.observe(:reading(60))
  pile.live("c")
  expect not pile.passes()
}

test "fresh material in a finished pile needs fifteen days and five turnings of its own" {
  var pile = pile_after(0, "TTTTThhhhhhhhhh")
  pile.mix_in(Pile.fresh(1, 15))
  pile.live("TTTTThhhhhhhhh")
  expect not pile.passes()
  pile.live("h")
  expect pile.passes() and pile.batches[0].periods == [0] and pile.batches[1].periods == [15]
}

test "a period can span a merge" {
  var pile = pile_after(0, "TTThhhh")
  pile.mix_in(pile_after(1, "chhhTTT"))
  pile.live("TThhhhhh")
  expect not pile.passes()
  pile.live("h")
  expect pile.passes() and pile.batches[0].periods == [0] and pile.batches[1].periods == [1]
}

test "portions don't pool their turnings, even if they're of one batch" {
  var pile = pile_after(0, "TTThhhh")
  pile.mix_in(pile_after(each(0, 1), "hhhhTTT"))
  pile.live("hhhhhhhh")
  expect not pile.passes()
}

test "a piece that went cold holds back the pile that it rejoins" {
  var warm = pile_after(0, "TTTTT"), cold = copy warm
  warm.live("hh")
  cold.live("ch")
  warm.mix_in(cold)
  warm.live("hhhhhhhh")
  expect not warm.passes()
  warm.live("hTTTTT")
  expect warm.passes() and warm.batches[0].periods == [6]
}

test "splitting and merging again and again doesn't multiply the portions" {
  var pile = Pile.fresh(0, 0)
  for _ in 0..100 {
    var piece = copy pile
    pile.live("T")
    piece.live("h")
    pile.mix_in(piece)
    expect pile.batches[0].pending.size == 1
  }

  expect not pile.passes()
}

test "two portions are both followed if each is behind in its own way" {
  var pile = pile_after(0, "TTTThhhhhh")
  pile.mix_in(pile_after(0, "cchhhhTTTT"))
  pile.live("hhhhhT")  // This is a day too late for the first, whose first turning has expired.
  pile.live("h")
  expect not pile.passes() and pile.batches[0].periods == [2]
}

import ./samples { game_at, minute }

fn verdict_at(minutes: Int, typed: Str, is_entered: Bool = true) -> Verdict {
  game = game_at(minutes)
  judge(typed, is_entered, game, game.levels, minute(minutes)).verdict
}

test "a typed small blind is refused, questioned or accepted, but only once it's entered" {
  (typed, verdict): (Str, Verdict) = each(
    ("", :refused(:not_whole(example: 75))),
    ("62,5", :refused(:not_whole(example: 75))),
    ("0", :refused(:falls(least: 50))),
    ("510", :refused(:unpayable(25))),
    ("4611686018427387904", :refused(:too_large)),
    ("100,000,000,000,000,000,000", :refused(:too_large)),
    ("475", :accepted),
    (" 1,000 ", :questioned(1000)),
  )

  expect verdict_at(25, typed) == verdict and verdict_at(25, typed, is_entered: false) == :undecided
}

test "once its level has begun, any typed small blind is too late, entered or not" {
  typed = each("", "lots", "60", "100", "5000", "100000000000000000000")
  judged = judge(typed, each(false, true), game_at(20), game_at(19).levels, minute(20))
  expect judged.verdict == :refused(:too_late) and not judged.keeps_small_chips
}

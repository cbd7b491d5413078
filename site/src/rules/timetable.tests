import ./samples { evening_of, minute }

fn starts(slots: [Slot]) -> List<Int> { slots.map(slot => (slot.starts_at - minute(0)) / 1m) }

test "there's a break after each hour of play, except just before the last level" {
  slots = evening_of(220).slots(minute(0), 0)
  expect starts(slots) == [0, 20, 40, 70, 90, 110, 140, 160, 180, 200]
  expect starts(slots.filter(slot => slot.follows_break)) == [70, 140]
}

test "the last level ends within half a level of the finish" {
  evening = evening_of(each(30..=720), level_minutes: each(5, 12, 30))
  last = evening.slots(minute(0), 0).last() else panic("there's always a slot")
  expect (last.starts_at + evening.level_length() - evening.finish).abs()
    <= evening.level_length() / 2
}

test "after the finish, there's one level of overtime at a time, and no break" {
  expect evening_of(120).slots(minute(130), 9)
    == [Slot { starts_at: minute(130), follows_break: false }]
}

test "a longer evening gets longer levels" {
  expect [30m, 2h, 3h, 4h, 12h].map(suggested_level_minutes) == [5, 10, 15, 20, 30]
}

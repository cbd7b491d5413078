// How blinds, times and places are written.
import ../rules/blinds { big_blind }

pub fn blinds_text(small_blind: Int) -> Text {
  "{small_blind.with_commas()} / {big_blind(small_blind).with_commas()}"
}

pub fn countdown(left: Duration) -> Text {
  "{left.seconds() / 60}:{(left.seconds() % 60).zero_pad(2)}"
}

expect blinds_text(500) == "500 / 1,000"
expect [0s, 61s, 20m].map(countdown) == ["0:00", "1:01", "20:00"]

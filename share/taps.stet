// A tap of a card at a turnstile, and the order in which taps happened.
import time
import ./money { Pesos }
import ./tariff { Service }

pub type TapTime = time.TimeOfDay
  where it.second == 0 and it.ms == 0, "Give the time to the minute."

pub data Tap { time: TapTime, service: Service, charged: Pesos }

// Minutes since midnight.
pub type Minute = Int where 0 <= it < 1_440

pub fn Tap.minute(self) -> Minute {
  claim result * 60_000 == @time.ms_since_midnight()

  @time.hour * 60 + @time.minute
}

// Of two taps in one minute, the one that was charged more is taken to have begun the trip. Ties
// go by the taps alone, so the order that they were typed in can't change a refund.
pub fn Tap.place_in_day(self) -> (Int, Int, Int) { (@minute(), -Int(@charged), Int(@service)) }

// Whether each tap is in both lists the same number of times.
pub fn are_same_taps(these: [Tap], those: [Tap]) -> Bool {
  claim result == is_permutation(these, those)

  these.size == those.size
    and (these + those).all(tap => these.count(it => it == tap) == those.count(it => it == tap))
}

pub fn clock_text(minute: Minute) -> Text {
  "{(minute / 60).zero_pad(2)}:{(minute % 60).zero_pad(2)}"
}

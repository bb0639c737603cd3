// What a wild branch goes by: a size and a number.
import time { Date }
import unicode

// `least_room` is the fewest cells that its queen may need.
pub table Scale | label: Str | leaves: Size | least_par: Int | most_par: Int | least_room: Size {
  small         | "Small"    | 4            | 3              | 5             | 4
  medium        | "Medium"   | 5            | 5              | 7             | 6
  large         | "Large"    | 6            | 6              | 9             | 9
}

pub const last_number = 999_999

pub type Number = Int where 1 <= it <= last_number

pub data WildName { scale: Scale, number: Number }

// Its heading, which is also what its score and its game are saved under.
pub fn WildName.title(self) -> Text { "{@scale.label} {@number}" }

// So no two wild branches can share a score or a game.
pub proof fn titles_differ(a: WildName, b: WildName) { claim a == b or a.title() != b.title() }

// What follows the `#` in its link.
pub fn WildName.ending(self) -> Text { "{@scale.name}-{@number}" }

pub fn from_title(title: Str) -> WildName? {
  (label, some(digits)) = title.cut(' ') else return none
  scale = try Scale.all.first_where(scale => scale.label == label)
  WildName { scale, number: try from_digits(digits) }
}

pub fn from_ending(ending: Str) -> WildName? {
  (word, some(digits)) = ending.cut('-') else return none
  WildName { scale: try Scale.from_name(word.lower_ascii()), number: try from_digits(digits) }
}

pub fn typed_number(text: Str) -> Number? { from_digits(unicode.trim(text)) }

fn from_digits(digits: Str) -> Number? { Number.of(try digits.parse_digits(10)) }

pub fn of_day(day: Date) -> WildName {
  WildName { scale: :medium, number: day.year.floor_mod(100) * 10_000 + day.month * 100 + day.day }
}

// Any name of this size but the open one.
pub fn at_random(scale: Scale, open: WildName?) -> WildName {
  claim result.scale == scale and result != open

  loop {
    name = WildName { scale, number: 1 + Random.below(last_number) }
    if name != open { return name }
  }
}

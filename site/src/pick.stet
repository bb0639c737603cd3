// A branch that the player can choose: one of the 15, or a wild one.
import ./levels
import ./wild_name { WildName }

pub type Pick = listed(number: Size) | wild(WildName)

// The name of its level.
pub fn Pick.title(self) -> Text {
  match self {
    :listed(number) => levels.all[number].name
    :wild(name) => name.title()
  }
}

pub fn Pick.wild_name(self) -> WildName? {
  if self is :wild(name) { name } else { none }
}

// The next of the 15, or another wild branch of the same size.
pub fn Pick.next(self) -> Pick {
  match self {
    :listed(number) => :listed(number + 1)
    :wild(name) => :wild(wild_name.at_random(name.scale, name))
  }
}

pub fn from_title(title: Str) -> Pick? {
  if wild_name.from_title(title) is some(name) { return :wild(name) }
  :listed(try levels.all.find_where(level => level.name == title))
}

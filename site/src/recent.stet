// The wild branches that were opened last, latest first.
import json { Json }
import ./wild_name { WildName }

const most_listed = 10

// What's saved may have been written by hand, so other files can read it only through `names`.
pub type Recent { titles: List<Text> = [] }
pub Recent is Json

pub fn Recent.new() -> Recent { Recent {} }

// This passes over repeats, and whatever isn't a wild branch's title.
pub fn Recent.names(self) -> List<WildName> {
  claim result.size <= 10
  claim every i, name in result {
    every j in 0..i { result[j] != name }
  }

  var names = List<WildName>()
  for title in @titles {
    name = wild_name.from_title(title) else continue
    if names.size < most_listed and not names.has(name) { names.push(name) }
  }

  names
}

pub fn Recent.put_first(edit self, latest: WildName) {
  @titles.insert(0, latest.title())
  @titles = @names().map(name => name.title())
}

// The wild branches that this tab has grown. None is saved, so nothing that's saved can change one.
import worker
import ./level { Level }
import ./wild
import ./wild_name { WildName }

pub var grown = Map<WildName, Level>()

// A worker grows it, so that the page can go on. If none can be loaded, the page does so itself.
pub fn level_of(name: WildName) -> Level {
  if @grown.get(name) is some(level) { return level }
  level = await worker.run(() => wild.grow(name)) else wild.grow(name)
  @grown[name] = level
  level
}

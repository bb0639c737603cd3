// The end of the address, which names the wild branch that's open.
import browser
import router
import widgets/toasts
import ./session
import ./wild_name

// The ending as the page left it. Any other is a link that the player has opened.
var own_ending = ""

// The turn in which the player last opened a link that isn't a branch.
var bad_link_turn: Int? = none

// The page says so until the next choice or change to the game.
pub live has_bad_link = @bad_link_turn == session.turn

task follow_link {
  restart on router.fragment()

  ending = router.fragment()
  if ending == @own_ending { return }
  if wild_name.from_ending(ending) is some(name) {
    session.choose(:wild(name))
  } else if not ending.is_empty() {
    @bad_link_turn = session.turn
  }

  show_ending()
}

task follow_player {
  restart on session.turn

  // A link that the page was opened at has to be followed before it's replaced.
  if router.fragment() == @own_ending { show_ending() }
}

// On one of the 15, a bad link stays for as long as its notice, so that it can be corrected.
fn show_ending() {
  ending = session.picked.wild_name()?.ending()
    else if @has_bad_link { router.fragment() } else { "" }
  @own_ending = ending
  if ending == router.fragment() { return }
  address = if ending.is_empty() { page_address() } else { "{page_address()}#{ending}" }
  router.replace(Href.on_this_site(address) else panic("the page's address is still untidy"))
}

// The path and the query. The router takes neither a second slash at the start nor a backslash,
// since they could lead to another site. A browser leaves a backslash only in the query.
fn page_address() -> Text {
  (page, _) = router.url.cut('#')
  "/" + page.trim_start_chars(ascii_set("/")).replace(`\`, "%5C")
}

pub action copy_link() {
  skip if running

  // A test's clipboard never refuses, so this stands in for a test of that.
  claim before toasts.show(_, kind, _) { (kind == :success) == (Clipboard.write returned true) }

  // Whatever the address says, the link names the branch that's open.
  claim before Clipboard.write(link) {
    if old session.picked is :wild(name) { link.ends_with("#" + name.ending()) }
  }

  open = session.picked.wild_name() else return
  if await Clipboard.write(window.origin + page_address() + ("#" + open.ending())) {
    toasts.show("Link copied.", kind: :success)
  } else {
    toasts.show("The link couldn't be copied. Copy it from the address bar.", kind: :error)
  }
}

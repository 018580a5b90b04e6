// The story that the page's address asks for. A part that's missing or makes no sense is ignored.
import browser
import router
import ./smell { Smell }
import ./valley

pub live seed = read_number(router.query("seed") else "") else 1
pub live out = read_number(router.query("out") else "") else valley.teams_in_village
pub live only = Smell.from_address(router.query("kitchen") else "")

fn read_number(text: Str) -> u32? { u32.of(try text.to_int()) }

// How often Back, Forward or a new fragment has come to this page, since it was loaded.
pub var returns = 0

// A browser may keep a page that's left, frozen, and show it again. And two addresses may give the
// same story.
task count_returns {
  window.on_pageshow(event => if event.persisted { @returns += 1 })
  window.on_popstate(_ => @returns += 1)
}

// Which screen is showing. It's in the address's query and not its path, so that the page works in
// any folder of any host.
import router
import ./book

pub table Screen | label: Str {
  week           | "Week"
  counter        | "Counter"
  languages      | "Languages"
  swaps          | "Swaps"
  changes        | "Changes"
  roster         | "Roster"
  records        | "Records"
}

live usual: Screen = if book.is_example { :week } else { :counter }
pub live current = Screen.from_name(router.query("screen") else "") else @usual

pub fn go_to(screen: Screen) { router.push("?screen={screen.name}") }

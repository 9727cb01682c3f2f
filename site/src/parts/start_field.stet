// The day from which a change to the roster counts.
import locale
import time { Date }

pub const no_start = "Give a starting day."

pub fn too_early_text(latest: Date) -> Text {
  "This can't start before the latest change, whose starting day is {locale.date(latest)}."
}

pub view StartField(edit start: Date?) {
  <label>"Starting day" <input type="date" value={edit @start}/></label>
}

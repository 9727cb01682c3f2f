// The rest of an entry, once its language is picked: a second language, the time and the outcome.
import icons { Icon }
import locale
import time { Date, TimeOfDay }
import ../rules/as_worked { next_speaker }
import ../rules/language { Language }
import ../rules/visits { Visit }
import ../rules/week { Minute, has_come, minute_of, weekday_of }
import ../rules/wording { clock_text }
import ../state/book
import ../state/tallying
import ../state/wall_clock

table BadTime | message: Str {
  missing     | "Give the date and the time of the visit."
  in_future   | "That time hasn't come yet."
}

pub view EntryForm(language: Language?, on.recorded) {
  var second = ""
  var is_earlier = false
  var date: Date? = none
  var clock: TimeOfDay? = none
  var problem: BadTime? = none

  task drop_repeated_language {
    restart on language

    if language == @second { @second = "" }
  }

  fn chosen_time() -> (Date, Minute) {
    wall_clock.refresh()
    (today, now) = (wall_clock.today, wall_clock.minute)
    if not @is_earlier { return (today, now) }
    (day, minute) = (@date else fail BadTime.missing, minute_of(@clock else fail BadTime.missing))
    if not has_come(day, minute, today, now) { fail BadTime.in_future }
    (day, minute)
  }

  fn record(was_helped: Bool) {
    first = language else return
    (day, minute) = chosen_time() catch e {
      @problem = e
      return
    }

    tallying.record(Visit {
      date: day,
      minute,
      language: first,
      second: Language.of(@second),
      was_helped,
    })

    // The date stays, for copying in a paper sheet. The time goes, so it can't be used by accident.
    (@second, @clock, @problem) = ("", none, none)
    on.recorded()
  }

  <section id="entry" class="panel stack" aria-label="New entry">
    if language is some(first) {
      <h2>
        {first} if not @second.is_empty() { " or {@second}" }
      </h2>
      if not @is_earlier {
        <WhoCanHelp language={first}/>
        if not @second.is_empty() { <WhoCanHelp language={@second}/> }
      }
    } else {
      <h2 class="muted">"Pick a language to begin"</h2>
    }
    <label>
      "Second language"
      <select value={edit @second}>
        <option value="">"None"</option>
        for other in book.branch.languages.sorted() if language != other {
          <option value={other}>{other}</option>
        }
      </select>
    </label>
    <label>
      <input
        type="checkbox"
        role="switch"
        checked={edit @is_earlier}
        on.change={(@date, @problem) = (wall_clock.today, none)}
      />
      "It happened earlier"
    </label>
    if @is_earlier {
      <div class="pair">
        <label>"Date" <input type="date" value={edit @date}/></label>
        <label>"Time" <input type="time" value={edit @clock}/></label>
      </div>
    }
    if @problem is some(found) { <p class="alert danger" role="alert">{found.message}</p> }
    <div class="pair">
      <button class="primary" disabled={language is none} on.click={record(true)}>
        <Icon name={icons.check}/>"Someone helped"
      </button>
      <button class="unhelped" disabled={language is none} on.click={record(false)}>
        <Icon name={icons.x}/>"Nobody could"
      </button>
    </div>
    if not @is_earlier {
      <p class="footnote">"It's entered at the time now, {clock_text(wall_clock.minute)}."</p>
    }
  </section>
}

// What to tell the customer: whom to see, or when to come back.
view WhoCanHelp(language: Str) {
  live today = weekday_of(wall_clock.today)
  live speakers = book.rosters.roster_on(wall_clock.today).filter(person => person.speaks(language))
  live staying = book.staff.filter(person => person.speaks(language))
  live on_now = @speakers.filter(person => person.is_on(@today, wall_clock.minute))

  <p class="advice" class.found={not @on_now.is_empty()} role="status">
    if not @on_now.is_empty() {
      "On now for {language}: {@on_now.map(person => person.name).join(", ")}."
    } else if next_speaker(book.rosters, language, wall_clock.today, wall_clock.minute)
        is some(next) {
      day = match time.days_between(wall_clock.today, next.date) {
        0 => "today"
        1 => "tomorrow"
        2..=6 => "on {weekday_of(next.date).label}"
        7 => "next {@today.label}"
        else => "on {locale.date(next.date, :full)}"
      }
      "Nobody on now speaks {language}. {next.name} is in {day} at {clock_text(next.from)}."
    } else if not @staying.is_empty() {
      names = @staying.map(person => person.name).join(", ")
      "On the roster for {language}, but with no shifts: {names}."
    } else if not @speakers.is_empty() {
      names = @speakers.map(person => person.name).join(", ")
      "On the roster for {language}, but leaving before their next shift: {names}."
    } else {
      "Nobody on the roster speaks {language}."
    }
  </p>
}

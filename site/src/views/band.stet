// The whole year as a band, with a column for each date. Pointing along it chooses the day.
import icons { Icon }
import ../rules/clock { clock_text, day_minutes }
import ../rules/dates { date_range, long_date, short_month }
import ../rules/legend { Tone }
import ../rules/names { isolated }
import ../rules/prayers { Prayer }
import ../saved
import ../viewing
import ./band_shapes { Stretch, adhan_line, areas, months, sheet_stretches, stretch_of, stretches }
import ./name { Name }

live table = saved.school.table
live size = @table.rows.size

fn percent(rows: Int) -> F64 { F64(rows) * 100.0 / F64(@size) }

pub view BandCard() {
  <section class="card year" aria-label="The year">
    <header>
      <h2>"The year"</h2>
      <p class="muted">
        "{date_range(@table.first, @table.last())}. Drag along it to choose a day."
      </p>
      <button class="small" on.click={viewing.play_or_pause()}>
        if viewing.is_playing {
          <Icon name={icons.pause}/> "Pause"
        } else {
          <Icon name={icons.play}/> "Play"
        }
      </button>
    </header>
    <div class="band">
      <Axis/>
      <Scrubber>
        <Sheets/>
        <Picture/>
        <Entries/>
        <Troubles/>
        <Months/>
      </Scrubber>
      <PrayerNames/>
    </div>
  </section>
}

view Scrubber(children: view()) {
  fn follow(event: PointerEvent) {
    viewing.show_row((event.x / event.width * F64(@size)).floor().to_int_clamped(0, @size - 1))
  }

  fn step(event: KeyEvent) {
    viewing.show_row(match event.key {
      "ArrowLeft" => viewing.row - 1
      "ArrowRight" => viewing.row + 1
      "ArrowDown" => viewing.row - 7
      "ArrowUp" => viewing.row + 7
      "Home" => 0
      "End" => @size - 1
      else => return
    })

    event.prevent_default()
  }

  <div
    class="scrubber"
    role="slider"
    tabindex="0"
    aria-label="Day of the year"
    aria-valuemin="1"
    aria-valuemax={@size}
    aria-valuenow={viewing.row + 1}
    aria-valuetext={long_date(viewing.today.occasion.date)}
    on.pointerdown={
      if event.button != 0 { return }
      viewing.begin_scrubbing()
      follow(event)
    }
    on.pointermove={if viewing.is_scrubbing { follow(event) }}
    on.pointerup={viewing.end_scrubbing()}
    on.pointercancel={viewing.end_scrubbing()}
    on.keydown={step(event)}
  >
    children()
    <div class="cursor" style.left="{percent(2 * viewing.row + 1) / 2.0}%"></div>
  </div>
}

view Picture() {
  live outlines = areas(saved.year.days)

  <svg
    viewBox="0 0 {@size} {day_minutes}"
    preserveAspectRatio="none"
    data-tone="free"
    aria-hidden="true"
  >
    for at, tone in Tone.all key tone {
      <path class="area" data-tone={tone.name} d={@outlines[at]}/>
    }
    for prayer in Prayer.all {
      <path class="adhan-line" data-prayer={prayer.name} d={adhan_line(@table, prayer)}/>
    }
  </svg>
}

view Mark(stretch: Stretch, children: view() = view() {}, ...div) {
  <div
    class="mark"
    style.left="{percent(stretch.first)}%"
    style.width="{percent(stretch.end - stretch.first)}%"
    ...
  >
    children()
  </div>
}

view Sheets() {
  live served = sheet_stretches(saved.year.days)

  <div class="strip sheets">
    for (sheet, stretch) in @served key stretch.first {
      <Mark stretch={stretch} class.current={viewing.today.sheet == sheet}>
        <span>"{sheet + 1}"</span>
      </Mark>
    }
  </div>
}

view Entries() {
  <div class="strip calendar">
    for entry in saved.school.calendar.entries key entry.first {
      stretch = stretch_of(entry, @table) else continue
      <Mark
        stretch={stretch}
        data-kind={entry.kind.name}
        title="{isolated(entry.name)}, {entry.dates()}"
      >
        <span><Name text={entry.name}/></span>
      </Mark>
    }
  </div>
}

view Troubles() {
  live short = stretches(saved.short.map(night => Int(night.row)))
  live crowded = stretches(saved.crowded)

  <div class="strip thin short">
    for stretch in @short key stretch.first { <Mark stretch={stretch}/> }
  </div>
  <div class="strip thin crowded">
    for stretch in @crowded key stretch.first { <Mark stretch={stretch}/> }
  </div>
}

view Months() {
  live fasts = stretches(
    saved.year.days
      .filter(day => day.occasion.fast is not none)
      .filter_map(day => @table.row_of(day.occasion.date))
  )

  <div class="strip months">
    for stretch in months(@table) key stretch.first {
      <Mark stretch={stretch}><span>{short_month(@table.date(stretch.first))}</span></Mark>
    }
  </div>
  <div class="strip fasts">
    for stretch in @fasts key stretch.first {
      <Mark stretch={stretch}><span>"Ramadan"</span></Mark>
    }
  </div>
}

view Axis() {
  <div class="margin left" aria-hidden="true">
    <div class="strip">"Sheet"</div>
    <div class="hours">
      for hour in [3, 6, 9, 12, 15, 18, 21] {
        <span style.top="{F64(hour) / 0.24}%">{clock_text(hour * 60)}</span>
      }
    </div>
    <div class="strip">"Calendar"</div>
    <div class="strip thin">"Short sleep"</div>
    <div class="strip thin">"Clashes"</div>
  </div>
}

view PrayerNames() {
  <div class="margin right" aria-hidden="true">
    <div class="strip"></div>
    <div class="hours">
      for prayer in Prayer.all {
        <span style.top="{F64(@table.rows[@size - 1].at(prayer)) / 14.4}%">{prayer.label}</span>
      }
    </div>
  </div>
}

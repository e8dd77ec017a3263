// The time that's kept for each prayer, and the dates of Ramadan.
import ../rules/dates { long_date, weekday_name }
import ../rules/ramadan { Ramadan, max_shift }
import ../rules/routine { Service }
import ../saved

pub view ReservesCard() {
  <section class="card stack">
    <h2>"Time kept for prayer"</h2>
    <p class="note">
      "No activity is ever put in these minutes. Jumu’ah takes Dzuhur's place on Fridays, and "
      "Tarawih follows Isya on the night before each fast."
    </p>
    <div class="reserves">
      <span></span>
      <small>"Minutes before the adhan"</small>
      <small>"Minutes after it"</small>
      for service in Service.all { <ReserveFields service={service}/> }
    </div>
  </section>
}

view ReserveFields(service: Service) {
  live reserve = saved.school.reserves[Int(service)]

  <span>{service.label}</span>
  <input
    type="number"
    aria-label="Minutes before {service.label}"
    min="0"
    max="60"
    value={@reserve.before}
    on.change={saved.change(it => it.reserves[Int(service)].before = value)}
  />
  <input
    type="number"
    aria-label="Minutes after {service.label}"
    min="5"
    max="180"
    value={@reserve.after}
    on.change={saved.change(it => it.reserves[Int(service)].after = value)}
  />
}

pub view RamadanCard() {
  live ramadans = saved.school.ramadans()

  <section class="card stack">
    <h2>"Ramadan"</h2>
    <p class="note">
      if @ramadans.is_empty() {
        "Ramadan doesn't fall within this prayer table."
      } else {
        "Its dates are estimated. Correct them once they've been announced."
      }
    </p>
    for ramadan in @ramadans key ramadan.year { <RamadanFields ramadan={ramadan}/> }
  </section>
}

fn correct(ramadan: Ramadan) {
  saved.change(it => {
    it.corrected_ramadans.retain(other => other.year != ramadan.year)
    it.corrected_ramadans.push(ramadan)
  })
}

view RamadanFields(ramadan: Ramadan) {
  <div class="ramadan">
    <label>
      "First fast of {ramadan.year} H"
      <select value={ramadan.shift} on.change={correct(Ramadan { ..ramadan, shift: value })}>
        for shift in -max_shift..=max_shift {
          first = Ramadan { ..ramadan, shift }.first()
          <option value="{shift}">"{weekday_name(first)} {long_date(first)}"</option>
        }
      </select>
    </label>
    <label>
      "Last fast of {ramadan.year} H"
      <select value={ramadan.days} on.change={correct(Ramadan { ..ramadan, days: value })}>
        for days in 29..=30 {
          <option value="{days}">
            "{long_date(Ramadan { ..ramadan, days }.last())} ({days} days)"
          </option>
        }
      </select>
    </label>
  </div>
}

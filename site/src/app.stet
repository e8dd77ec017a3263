// School Day Around Prayers: a boarding school's routine, fitted around its own prayer table.
import ./views/band { BandCard }
import ./views/day_card { DayCard }

view Page() {
  <main class="drawings"><DayCard/><BandCard/></main>
}

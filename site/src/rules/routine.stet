// What the head chooses: the activities, what each is tied to, and the time kept for prayers.
import json { Json }
import ./clock { clock_text, day_minutes, length_text }
import ./prayers { Prayer, Reserve }

pub type Kind = lesson | recitation | study | meal | rest | living

pub table DayKind | label: Str       | plural: Str {
  ordinary        | "Ordinary"       | "ordinary days"
  friday          | "Friday"         | "Fridays"
  ramadan         | "Ramadan"        | "Ramadan days"
  ramadan_friday  | "Ramadan Friday" | "Ramadan Fridays"
}

pub table day_kind(is_friday: Bool, is_fast: Bool) -> DayKind {
  false | false => :ordinary
  true  | false => :friday
  false | true  => :ramadan
  true  | true  => :ramadan_friday
}

pub type StartTime = Int where 0 <= it < day_minutes
pub type Pause = Int where 0 <= it <= 360, "Enter 0 to 360 minutes."
pub type Length = Int where 5 <= it <= 480, "Enter 5 to 480 minutes."

// A pause is counted from the edge of the prayer's reserved time, and not from its adhan.
pub type Tie =
  | clock(start: StartTime)
  | after(prayer: Prayer, pause: Pause)
  | before(prayer: Prayer, pause: Pause)

pub fn Tie.label(self) -> Text {
  match self {
    :clock(start) => "At {clock_text(start)}"
    :after(prayer, 0) => "After {prayer.label}"
    :after(prayer, pause) => "{length_text(pause)} after {prayer.label}"
    :before(prayer, 0) => "Before {prayer.label}"
    :before(prayer, pause) => "Ends {length_text(pause)} before {prayer.label}"
  }
}

pub data Activity {
  key id: Int,
  name: Text,
  kind: Kind,
  tie: Tie,
  minutes: Length,
  // This is none if the activity may not shorten.
  shorten_to: Length? = none,
  days: List<DayKind>,
}

pub Activity is Json

pub fn Activity.shortest(self) -> Length {
  claim result <= @minutes
  claim if @shorten_to is none { result == @minutes }
  claim if @shorten_to is some(least) and least <= @minutes { result == least }
  claim if @shorten_to is some(least) and least > @minutes { result == @minutes }

  min(@shorten_to else @minutes, @minutes)
}

pub fn Activity.title(self) -> Text {
  if @name.is_blank() { "Unnamed activity" } else { @name }
}

pub fn Activity.days_label(self) -> Text {
  kinds = DayKind.all.filter(it => @days.has(it))
  if kinds.size == DayKind.all.size {
    "every day"
  } else {
    kinds.map(it => "{it.plural}").join(", ")
  }
}

// The prayers that have a reserve of their own. Two of them take another's place on some days.
pub table Service | label: Str {
  subuh           | "Subuh"
  dzuhur          | "Dzuhur"
  ashar           | "Ashar"
  maghrib         | "Maghrib"
  isya            | "Isya"
  jumuah          | "Jumu’ah"
  tarawih         | "Isya and Tarawih"
}

// Tarawih is prayed on the night before each fast, so it starts on the eve of Ramadan.
pub table service_for(prayer: Prayer, is_friday: Bool, is_eve_of_fast: Bool) -> Service {
  :subuh   | _     | _     => :subuh
  :dzuhur  | false | _     => :dzuhur
  :dzuhur  | true  | _     => :jumuah
  :ashar   | _     | _     => :ashar
  :maghrib | _     | _     => :maghrib
  :isya    | _     | false => :isya
  :isya    | _     | true  => :tarawih
}

// There's one for each Service, in order.
pub type Reserves = [Reserve; 7]

pub fn reserves_on(reserves: Reserves, is_friday: Bool, is_eve_of_fast: Bool) -> [Reserve; 5] {
  claim every prayer: Prayer {
    result[Int(prayer)] == reserves[Int(service_for(prayer, is_friday, is_eve_of_fast))]
  }

  noon = reserves[Int(service_for(:dzuhur, is_friday, is_eve_of_fast))]
  night = reserves[Int(service_for(:isya, is_friday, is_eve_of_fast))]
  [reserves[0], noon, reserves[2], reserves[3], night]
}

expect Tie.clock(420).label() == "At 07:00"
expect Tie.after(:isya, 0).label() == "After Isya"
expect Tie.before(:subuh, 10).label() == "Ends 10 min before Subuh"

// How a day's blocks are named, colored and added up.
import ./day { Block, Day }
import ./routine { Activity, Kind, service_for }
import ./school { Occasion }

// Each of these has a color in the style sheet.
pub table Tone | label: Str {
  prayer       | "Prayer"
  lesson       | "Lessons"
  recitation   | "Recitation"
  study        | "Study"
  meal         | "Meals"
  rest         | "Rest"
  living       | "Chores and sport"
  free         | "Free time"
  sleep        | "Sleep"
}

pub table tone_for(kind: Kind) -> Tone {
  :lesson     => :lesson
  :recitation => :recitation
  :study      => :study
  :meal       => :meal
  :rest       => :rest
  :living     => :living
}

pub fn tone_of(block: Block, activities: [Activity]) -> Tone {
  match block.use {
    :prayer(_) => :prayer
    :activity(position) => tone_for(activities[position].kind)
    :free => :free
    :sleep => :sleep
  }
}

pub fn name_of(block: Block, occasion: Occasion, activities: [Activity]) -> Text {
  match block.use {
    :prayer(prayer) => service_for(prayer, occasion.is_friday, occasion.is_eve_of_fast).label
    :activity(position) => activities[position].title()
    :free => "Free time"
    :sleep => "Sleep"
  }
}

pub fn minutes_in(tone: Tone, day: Day, activities: [Activity]) -> Int {
  day.blocks.sum(block => if tone_of(block, activities) == tone { block.span.minutes() } else { 0 })
}

// Generated activities that crowd the small school's afternoon, so that they often get in one
// another's way. They're on a coarse grid, so that they're often level too.
import ../helpers { activity }
import ./routine { Activity, Tie }

// Those on the clock start from 15:00, in Ashar's reserved time, to 17:20, just before Maghrib's.
pub type Offset = Int where 0 <= it <= 14
pub type Notch = Int where 0 <= it <= 12
pub type Hook = clock | after | before
pub data Crowder { hook: Hook, offset: Offset, least: Notch, spare: Notch }
pub type Crowd = List<Crowder> where it.size <= 8

pub fn crowding(crowd: Crowd) -> List<Activity> {
  crowd.map(it => {
    tie: Tie = match it.hook {
      :clock => :clock(900 + 10 * it.offset)
      :after => :after(:ashar, 5 * it.offset)
      :before => :before(:maghrib, 5 * it.offset)
    }

    activity("", tie, 5 + 5 * (it.least + it.spare), shorten_to: 5 + 5 * it.least)
  })
}

// The chosen day as a 24-hour dial.
import ../rules/clock { clock_text, length_text }
import ../rules/dates { short_date, weekday_name }
import ../rules/day { Block }
import ../rules/legend { name_of, tone_of }
import ../rules/prayers { Prayer }
import ../viewing
import ./ring { along_spoke, middle_of, point_on, sector, spoke }

const face_radius = 104.0
const inner_radius = 110.0
const outer_radius = 206.0
const prayer_radius = 214.0

// A block is labeled if it's wide enough for a line of text, which is cut to the ring's depth.
const min_labeled_minutes = 20
const max_label_letters = 17

pub view Dial() {
  live day = viewing.today.day

  <svg class="dial" viewBox="-285 -260 570 474" role="img" aria-label="The day on a 24-hour dial">
    <g on.pointerleave={viewing.point_at(none)}>
      for at, block in @day.blocks key at { <Sector block={block}/> }
    </g>
    for prayer in Prayer.all {
      <AdhanMark prayer={prayer} minute={@day.prayers.times.at(prayer)}/>
    }
    <NightSky/>
    <Face/>
  </svg>
}

view Sector(block: Block) {
  live name = name_of(block, viewing.today.occasion, viewing.today.activities)
  live is_pointed_at = viewing.pointed_block == block
  live radius = if block.use is :prayer(_) { prayer_radius } else { outer_radius }

  <g
    role="presentation"
    class="sector"
    class.pointed={@is_pointed_at}
    data-tone={tone_of(block, viewing.today.activities).name}
    class.editable={block.use is :activity(_)}
    on.click={viewing.reveal_block(block)}
    on.pointerenter={viewing.point_at(block.span.start)}
  >
    <path d={sector(block.span, inner_radius, @radius)}/>
    if block.use is :activity(_) and block.span.minutes() >= min_labeled_minutes {
      <text transform={along_spoke(middle_of(block.span), (inner_radius + outer_radius) / 2.0)}>
        {shortened(@name)}
      </text>
    }
  </g>
}

fn shortened(name: Str) -> Text {
  if name.char_count() <= max_label_letters { return name }
  "{name.first_bytes(max_label_letters - 1).trim()}…"
}

view AdhanMark(prayer: Prayer, minute: Int) {
  // The labels are wider than they're tall, so those at the sides stand further out.
  live side = point_on(F64(minute), 252.0).x
  live height = point_on(F64(minute), 244.0).y

  <g class="adhan">
    <path d={spoke(minute, inner_radius, prayer_radius + 7.0)}/>
    <text x={@side} y={@height - 3.0} class="name">{prayer.label}</text>
    <text x={@side} y={@height + 12.0}>{clock_text(minute)}</text>
  </g>
}

// It's only drawn where it has the night behind it.
view NightSky() {
  if viewing.today.day.wake_up() >= 120 and viewing.today.day.lights_out() <= 1320 {
    <g class="sky">
      <path d="M6 142a17 17 0 1 0 9 26a14 14 0 0 1-9-26Z"/>
      for at, star in [(-48, 140), (-70, 172), (-34, 186), (42, 134), (66, 168), (30, 190)] key at {
        <circle cx={star.0} cy={star.1} r="1.3"/>
      }
    </g>
  }
}

view Face() {
  live today = viewing.today
  live pointed = viewing.pointed_block

  <g class="face">
    <circle r={face_radius}/>
    for hour in 0..24 {
      <path class="tick" d={spoke(hour * 60, face_radius - 5.0, face_radius)}/>
      if hour % 3 == 0 {
        place = point_on(F64(hour * 60), face_radius - 16.0)
        <text class="hour" x={place.x} y={place.y}>{hour.zero_pad(2)}</text>
      }
    }
    if @pointed is some(block) {
      <text y="-26">{shortened(name_of(block, @today.occasion, viewing.today.activities))}</text>
      <text class="large" y="0">{block.span.label()}</text>
      <text y="26">{length_text(block.span.minutes())}</text>
    } else {
      <text y="-30">{weekday_name(@today.occasion.date)}</text>
      <text class="large date" y="0">{short_date(@today.occasion.date)}</text>
      <text y="30">{@today.occasion.label()}</text>
    }
  </g>
}

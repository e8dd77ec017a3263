// The chosen day as a list, and how its hours add up.
import ../rules/clashes { is_moved }
import ../rules/clock { length_text }
import ../rules/day { Block }
import ../rules/legend { Tone, minutes_in, name_of, tone_of }
import ../viewing
import ./name { Name }

pub view Agenda() {
  <ol class="agenda" aria-label="The day in order" on.pointerleave={viewing.point_at(none)}>
    for at, block in viewing.today.day.blocks key at {
      if block.use != :free { <Entry block={block}/> }
    }
  </ol>
}

view Entry(block: Block) {
  live activities = viewing.today.activities
  live name = name_of(block, viewing.today.occasion, @activities)
  live lost = match block.use {
    :activity(position) => @activities[position].minutes - block.span.minutes()
    else => 0
  }

  live is_marked = block.use is :activity(position) and is_moved(position, viewing.today)

  <li
    data-tone={tone_of(block, @activities).name}
    class.pointed={viewing.pointed_block == block}
    on.pointerenter={viewing.point_at(block.span.start)}
  >
    <span class="span">"{block.span.label()} "</span>
    if block.use is :activity(_) {
      <button class="plain name" class.moved={@is_marked} on.click={viewing.reveal_block(block)}>
        <Name text={@name}/> " "
        if @is_marked {
          <b title="This runs out of the order of the day">"Moved "</b>
        }
      </button>
    } else {
      <span class="name">{@name}</span>
    }
    if @lost > 0 {
      <span class="lost" title="Shortened by {length_text(@lost)}">"−{@lost} min"</span>
    }
  </li>
}

// This is the key to the colors too.
pub view Totals() {
  live totals = Tone.all.map(tone => minutes_in(tone, viewing.today.day, viewing.today.activities))

  <ul class="totals" aria-label="How the day adds up">
    for at, tone in Tone.all key tone {
      <li data-tone={tone.name}><span>"{tone.label} "</span><b>{length_text(@totals[at])}</b></li>
    }
    <li class="sum"><span>"In all "</span><b>{length_text(@totals.sum())}</b></li>
  </ul>
}

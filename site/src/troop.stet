// The list of monkeys, with what each one wants and what it has.
import ./game
import ./rules/monkey { tolerance }
import ./rules/outcome { Guest }
import ./showing
import ./words { degrees, describe_mood, kind_label }

// The monkey whose row the pointer is on, which the picture points out.
pub var singled_out: Text? = none

pub view Troop() {
  <h2 aria-live="polite">
    if showing.outcome.guests.is_empty() {
      "No monkeys yet"
    } else {
      "{showing.outcome.content_count()} of {showing.outcome.guests.size} content"
    }
  </h2>
  <ul>
    for guest in showing.outcome.guests key guest.monkey.name {
      <li
        class.content={guest.mood == :content}
        on.pointerenter={@singled_out = guest.monkey.name}
        on.pointerleave={@singled_out = none}
      >
        <span class="who">
          <b>{guest.monkey.name}</b>
          " {kind_label(guest.monkey.kind)}, likes {degrees(guest.monkey.favorite)}"
        </span>
        <Thermometer guest={guest}/>
        <span class="mood">{describe_mood(guest)}</span>
      </li>
    }
  </ul>
}

// It's measured in tenths of a degree from the monkey's favorite temperature.
view Thermometer(guest: Guest) {
  <svg class="thermometer" viewBox="-110 -12 220 24" aria-hidden="true">
    <path d="M-100 0H0" stroke="#5d8fe0"/>
    <path d="M0 0H100" stroke="#ee7f66"/>
    <rect x={-tolerance} y="-9" width={2 * tolerance} height="18" rx="6"/>
    if guest.seat is some(seat) {
      <circle cx={(seat.bath.temperature - guest.monkey.favorite).clamp(-100, 100)} r="10"/>
    }
  </svg>
}

pub view WaterLedger() {
  live rising = game.slope.springs.sum(spring => spring.water.units)
  live leaving = showing.outcome.flow.units_leaving()

  <p class="ledger">
    "{@rising.with_noun("unit of water rises", "units of water rise")} here, and "
    "{@leaving.with_noun("reaches", "reach")} the river."
  </p>
}

// The panel for the chosen field: how it's plowed, in which direction and with which plow.
import ../rules/plan { Pattern, Plan }
import ./choice
import ./edits
import ./ledger
import ./slider { Slider }

table label_of(pattern: Pattern) -> Str {
  :ridges  => "Ridges"
  :one_way => "One way"
  :crossed => "Crosswise"
  :pasture => "Pasture"
}

table account_of(pattern: Pattern) -> Str {
  :ridges  => "Each team circles its strip, and throws the soil in toward the middle."
  :one_way => "Every furrow is thrown to the same side. Try throwing it uphill."
  :crossed => "The furrows turn a quarter each year, so only the slope tells."
  :pasture => "Nothing is plowed, and the grass keeps whatever shape the ground has."
}

pub view FieldCard() {
  <section class="field" aria-label="Field">
    if choice.name is some(name) and choice.plan is some(plan) {
      <div class="title">
        <h2>{name}</h2>
        if choice.field is some(field) and ledger.tally.yields.get(field) is some(percent) {
          <span class="note">"yields {percent}%"</span>
        }
      </div>
      <div class="choices" role="group" aria-label="Plowing">
        for pattern in Pattern.all {
          <button aria-pressed={pattern == plan.pattern} on.click={edits.set_pattern(pattern)}>
            {label_of(pattern)}
          </button>
        }
      </div>
      <div class="plowing">
        <Diagram plan={plan}/>
        <p class="note">{account_of(plan.pattern)}</p>
        <label>
          "Direction"
          <Slider
            min={0}
            max={359}
            at={plan.bearing}
            on.change={edits.slide_direction(value.clamp(0, 359))}
          />
        </label>
      </div>
      <label class="plow">
        <input
          type="checkbox"
          role="switch"
          checked={plan.plow == :heavy}
          on.change={edits.set_plow(if checked { :heavy } else { :light })}
        />
        "Heavy plow"
      </label>
    } else {
      <h2>"No field is chosen"</h2>
      <p class="note">"Tap a field on the map to say how it's plowed."</p>
    }
  </section>
}

// The furrows are drawn running north, and then turned. The arrows show where the soil is thrown.
view Diagram(plan: Plan) {
  <svg viewBox="-10 -10 20 20" aria-hidden="true" class.grass={plan.pattern == :pasture}>
    <circle r="9.5"/>
    <g transform="rotate({plan.bearing})">
      if plan.pattern != :pasture { <path class="furrows" d="M-6-7V7M-2-9V9M2-9V9M6-7V7"/> }
      match plan.pattern {
        :ridges => <path class="tosses" d="M-7 0h5m-2-2 2 2-2 2M7 0h-5m2-2-2 2 2 2"/>
        :one_way => <path class="tosses" d="M-4-3h8m-2-2 2 2-2 2M-4 3h8m-2-2 2 2-2 2"/>
        :crossed => <path class="furrows" d="M-7-6H7M-9-2H9M-9 2H9M-7 6H7"/>
        :pasture => <path
          class="tosses"
          d="M0 3v-5m0 5-3-4m3 4 3-4"
          transform="rotate({-plan.bearing})"
        />
      }
    </g>
  </svg>
}

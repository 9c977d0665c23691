// The settings for the spring or the monkey that's being placed or changed.
import ./game
import ./rules/monkey { Kind }
import ./rules/shape { Limits, liked_degrees, spring_degrees, spring_units }
import ./workbench { Draft }

fn set_kind(take kind: Kind) {
  workbench.set_draft(Draft { ..workbench.draft, kind })
  workbench.apply_draft()
}

pub view PieceCard() {
  piece = workbench.piece else return
  draft = workbench.draft

  <div class="settings" role="group" aria-labelledby="settings-of">
    if piece is :spring(_, _) {
      <h2 id="settings-of">
        if workbench.held is none { "The next spring" } else { "This spring" }
      </h2>
      <NumberField
        label="Units"
        limits={spring_units}
        typed={draft.units}
        on.type={workbench.set_draft(Draft { ..workbench.draft, units: value })}
      />
      <NumberField
        label="Degrees"
        limits={spring_degrees}
        typed={draft.degrees}
        on.type={workbench.set_draft(Draft { ..workbench.draft, degrees: value })}
      />
    } else {
      monkey = game.slope.troop.first_where(it => it.home == workbench.held)
      <h2 id="settings-of">{monkey?.name else "The next monkey"}</h2>
      <Ranks/>
      <NumberField
        label="Likes"
        limits={liked_degrees}
        typed={draft.likes}
        on.type={workbench.set_draft(Draft { ..workbench.draft, likes: value })}
      />
      if workbench.kind is :mother(child) { <ChildField child={child}/> }
    }
  </div>
}

view NumberField(label: Str, limits: Limits, typed: Str, on.type: Text) {
  <label>
    <span>{label} " " <small aria-hidden="true">"{limits.lowest} to {limits.highest}"</small></span>
    <input
      type="number"
      aria-label={label}
      min={limits.lowest}
      max={limits.highest}
      value={typed}
      on.input={on.type(value)}
      on.change={workbench.apply_draft()}
    />
  </label>
}

view Ranks() {
  live is_mother = workbench.kind is :mother(_)

  <div class="pills" role="group" aria-label="Rank">
    <button class="ghost small" aria-pressed={workbench.kind == :elder} on.click={set_kind(:elder)}>
      "Elder"
    </button>
    <button
      class="ghost small"
      aria-pressed={@is_mother}
      on.click={if not @is_mother { set_kind(:mother("")) }}
    >
      "Mother"
    </button>
    <button
      class="ghost small"
      aria-pressed={workbench.kind == :youngster}
      on.click={set_kind(:youngster)}
    >
      "Youngster"
    </button>
  </div>
}

view ChildField(child: Str) {
  if workbench.children.is_empty() {
    <p>"She needs a youngster that has no mother."</p>
  } else {
    <label>
      "Her child"
      <select value={child} on.change={set_kind(:mother(value))}>
        for name in workbench.children { <option value={name}>{name}</option> }
      </select>
    </label>
  }
}

// The player's own slopes: listing, making, renaming and deleting them.
import icons { Icon }
import widgets/dialog
import widgets/menus
import ./deposits
import ./game
import ./rules/own { Name, OwnId, OwnSlope }
import ./rules/progress { Standing, most_own_slopes }
import ./rules/shape { Shape, bare_snow }
import ./sharing { ShareButton }
import ./words { describe_par, no_room, standing_label }

pub view Shelf() {
  var is_making = false

  <div class="shelf">
    <menus.Menu
      class="small"
      class.showing={game.own is not none}
      aria-label="Your slopes"
      popup_label="Made and received slopes"
    >
      view label() {
        "Your slopes" <span class="count">"{game.progress.own.size}"</span>
        <Icon name={icons.chevron_down}/>
      }

      if game.progress.own.is_empty() {
        <p class="none">"Slopes that you make or are sent will be listed here."</p>
      }

      for id, own in game.progress.own { <Listing id={id} own={own}/> }
    </menus.Menu>
    <button class="small" on.click={@is_making = true}>
      <Icon name={icons.plus}/>"Make a slope"
    </button>
  </div>
  if @is_making { <MakeDialog on.close={@is_making = false}/> }
}

view Listing(id: Str, own: OwnSlope) {
  live standing = game.progress.standing(own.to_slope(id))

  <menus.RadioItem checked={id == game.slope.id()} on.click={game.visit(id)}>
    <Medal standing={@standing}/>
    <span class="listing">
      <div>{own.name}</div>
      <small>
        if own.is_received {
          "Received, {describe_par(own.par())}{standing_label(@standing)}"
        } else {
          "Made, {describe_par(own.par())}"
        }
      </small>
    </span>
  </menus.RadioItem>
}

view Medal(standing: Standing) { <span class="medal" data-standing={standing.name}></span> }

view MakeDialog(on.close) {
  var is_copy = false
  var is_full = game.progress.own.size >= most_own_slopes

  fn make(name: Name) {
    shape = if @is_copy { game.own?.shape else Shape.of_slope(game.slope) } else { bare_snow }
    if game.make(name, shape) == :no_room { @is_full = true } else { on.close() }
  }

  <NameDialog title="Make a slope" accept="Make it" on.name={make(value)} on.close={on.close()}>
    <fieldset>
      <legend>"Start from"</legend>
      <label>
        <input type="radio" name="start" checked={not @is_copy} on.change={@is_copy = false}/>
        "Bare snow"
      </label>
      <label>
        <input type="radio" name="start" checked={@is_copy} on.change={@is_copy = true}/>
        "A copy of “{game.slope.name}”"
      </label>
    </fieldset>
    if @is_full { <p class="refusal" role="alert">{no_room}</p> }
  </NameDialog>
}

view NameDialog(
  title: Str,
  accept: Str,
  initial: Str = "",
  children: view(),
  on.name: Name,
  on.close,
) {
  var typed: Text = initial
  var is_refused = false

  fn submit() {
    name = Name.of(@typed)
    @is_refused = name is none
    on.name(name else return)
  }

  <dialog.Dialog aria-labelledby="naming" on.close={on.close()}>
    <h2 id="naming">{title}</h2>
    <form on.submit={submit()}>
      <label>
        "Name" <input autofocus autocomplete="off" aria-invalid={@is_refused} value={edit @typed}/>
      </label>
      if @is_refused {
        <p class="refusal" role="alert">"A name has 1 to 30 characters, not all spaces."</p>
      }

      children()
      <footer>
        <button type="button" on.click={on.close()}>"Cancel"</button>
        <button class="primary">{accept}</button>
      </footer>
    </form>
  </dialog.Dialog>
}

action delete(id: OwnId, name: Text) {
  skip if running

  detail = "Its carvings, score and minerals go with it. This can't be undone."
  if await dialog.confirm(
    "Delete “{name}”?",
    detail: detail,
    accept: "Delete",
    is_destructive: true,
  ) {
    game.delete(id)
    deposits.forget(id)
  }
}

pub view OwnActions(id: OwnId, own: OwnSlope) {
  var is_renaming = false

  <div class="actions">
    if own.is_received {
      standing = game.progress.standing(game.slope)
      <Medal standing={standing}/>
      <p>"Received{standing_label(standing)}"</p>
      <ShareButton own={own}/>
    } else {
      <div class="pills" role="group" aria-label="Shape or carve">
        <button
          class="ghost small"
          aria-pressed={game.is_shaping}
          on.click={game.set_shaping(true)}
        >
          "Shape"
        </button>
        <button
          class="ghost small"
          aria-pressed={not game.is_shaping}
          on.click={game.set_shaping(false)}
        >
          "Carve"
        </button>
      </div>
      <ShareButton own={own}/>
      <button
        class="icon ghost small"
        aria-label="Rename this slope"
        data-tip="Rename"
        on.click={@is_renaming = true}
      >
        <Icon name={icons.pencil}/>
      </button>
    }
    <button
      class="icon ghost small"
      aria-label="Delete this slope"
      data-tip="Delete"
      on.click={delete(id, own.name)}
    >
      <Icon name={icons.trash_2}/>
    </button>
  </div>
  if @is_renaming {
    <NameDialog
      title="Rename this slope"
      accept="Rename"
      initial={own.name}
      on.name={
        game.rename(id, value)
        @is_renaming = false
      }
      on.close={@is_renaming = false}
    />
  }
}

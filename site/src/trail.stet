// Choosing a slope, and moving on from one that's solved.
import icons { Icon }
import ./game
import ./rules/mountain { slopes }
import ./shelf { OwnActions, Shelf }
import ./showing
import ./words { describe_par, describe_score, standing_label }

pub view Trail() {
  <nav aria-label="Slopes">
    for number, slope in slopes key slope.name {
      standing = game.progress.standing(slope)
      <button
        class="plain"
        data-standing={standing.name}
        aria-label="{slope.name}{standing_label(standing)}"
        data-tip="{slope.name}{standing_label(standing)}"
        aria-pressed={slope.id() == game.slope.id()}
        on.click={game.visit(slope.id())}
      >
        "{number + 1}"
      </button>
    }
  </nav>
  <Shelf/>
  <div class="title" class.own={game.own is not none}>
    <h2>{game.slope.name}</h2>
    <p>
      "{showing.carvings.size.with_noun("carving", "carvings")}, {describe_par(game.slope.par)}"
    </p>
  </div>
  if game.own is some(own) {
    <OwnActions key={game.slope.id()} id={game.slope.id()} own={own}/>
  } else {
    <p class="story">{game.slope.story}</p>
  }
}

pub view Triumph() {
  <div class="triumph">
    <p>
      <b>"Everyone is warm."</b>
      if game.slope.par is some(par) { " {describe_score(showing.carvings.size, par)}" }
    </p>
    number = slopes.find_where(slope => slope.id() == game.slope.id()) else return
    if game.next_unsolved(number) is some(id) {
      <button class="primary" on.click={game.visit(id)}>
        "Next slope" <Icon name={icons.arrow_right}/>
      </button>
    } else {
      <p class="last">"That's the whole mountain!"</p>
    }
  </div>
}

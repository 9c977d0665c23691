// The keys to the picture's colors.
import ./rules/minerals { Mineral }
import ./words { degrees }

pub view MineralKey() {
  <figure>
    <figcaption>"Minerals record each pool's warmth, newest on top."</figcaption>
    <ol>
      for mineral in Mineral.all {
        <li style.border-color={mineral.color}>
          <div>{mineral.label}</div>
          <span class="sr-only">" from "</span>
          {degrees(mineral.from)}
        </li>
      }
    </ol>
  </figure>
}

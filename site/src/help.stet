// The rules, as the player reads them.
import widgets/dialog
import widgets/shortcuts
import ./keys
import ./rules/season { season_length, tiles_per_day }
import ./rules/survey { damp_pasture_food, dry_pasture_food, feeding_range, perches_at_depth }
import ./rules/visitors { birds_per_volunteer, most_volunteers, viewing_range }

pub view Help(on.close) {
  <dialog.Dialog class="roomy" aria-label="How to play" on.close={on.close()}>
    <h2 tabindex="-1" autofocus>"How to play"</h2>
    <p>
      "Lay {tiles_per_day} tiles a day for {season_length} days, over anything but an oak or the gate. "
      "Each evening's flock is " <strong>"the smaller of the food and the perches"</strong> "."
    </p>
    <BedDiagram/>
    <ul>
      <li>
        <strong>"Reeds"</strong>
        " turn golden once they're safe to sleep in. Everything but reeds and water is dry, and so is "
        "the land round the field. A round bed beats a long one."
      </li>
      <li>
        <strong>"Pasture"</strong>
        " feeds {dry_pasture_food} birds, if it's within {feeding_range(none)} steps of golden reeds."
      </li>
      <li>
        <strong>"Water"</strong>
        " guards a bed as reeds do, and pasture beside it feeds {damp_pasture_food}."
      </li>
      <li>
        <strong>"Paths"</strong>
        " bring watchers from the gate, one for each tile within {viewing_range} steps of golden reeds. "
        "For every {birds_per_volunteer} starlings, a watcher volunteers to lay an extra tile the next "
        "day, up to {most_volunteers}. Volunteers wear orange and carry a flag."
      </li>
    </ul>
    <details>
      <summary>"Keys"</summary>
      <p>"Tab to the marsh, move with the arrows, and lay a tile with Enter."</p>
      <shortcuts.Sheet commands={keys.commands}/>
    </details>
    <button class="primary" on.click={on.close()}>"Back to the marsh"</button>
  </dialog.Dialog>
}

// A slice through a bed, from one dry bank to the other.
view BedDiagram() {
  <figure>
    <div class="slice">
      for position, depth in [0, 1, 2, 3, 4, 3, 2, 1, 0] key position {
        <span class.dry={depth == 0} class.edge={depth == 1} style.height="{26 + 11 * depth}px">
          if depth == 0 { "dry" } else { "{perches_at_depth(depth)}" }
        </span>
      }
    </div>
    <figcaption>"The perches on each tile, across a bed. The deepest fill first."</figcaption>
  </figure>
}

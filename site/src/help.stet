// The rules, as the player reads them.
import widgets/dialog
import widgets/shortcuts
import ./keys
import ./rules/sites { Site }
import ./rules/stretch { Term }
import ./rules/survey { damp_pasture_food, dry_pasture_food, feeding_range, perches_at_depth }
import ./rules/visitors { birds_per_volunteer, most_volunteers, viewing_range }

pub view Help(on.close) {
  (tiles, days) = (Term.twelve_days.tiles_per_day, Term.twelve_days.days)

  <dialog.Dialog class="roomy" aria-label="How to play" on.close={on.close()}>
    <h2 tabindex="-1" autofocus>"How to play"</h2>
    <p>
      "Lay {tiles} tiles a day for {days} days, over anything but an oak or the gate. "
      "Each evening's flock is " <strong>"the smaller of the food and the perches"</strong> "."
    </p>
    <p>
      "Click or tap a tile to lay it. To see first what a move would change, point at the tile, or "
      "slide a finger to it or hold one there. A slide or a hold lays nothing."
    </p>
    <BedDiagram/>
    <ul>
      <li>
        <strong>"Reeds"</strong>
        " turn golden once they're safe to sleep in. Everything but reeds and water is dry, and so is "
        "the land round the field. A round bed beats a long one."
      </li>
      <li>
        <strong>"Pasture"</strong>
        " feeds {dry_pasture_food} birds, if it's within {feeding_range(none)} steps of golden reeds."
      </li>
      <li>
        <strong>"Water"</strong>
        " guards a bed as reeds do, and pasture beside it feeds {damp_pasture_food}."
      </li>
      <li>
        <strong>"Paths"</strong>
        " bring watchers from the gate, one for each tile within {viewing_range} steps of golden reeds. "
        "For every {birds_per_volunteer} starlings, a watcher volunteers to lay an extra tile the next "
        "day, up to {most_volunteers}. Volunteers wear orange and carry a flag."
      </li>
    </ul>
    <RingedRules/>
    <WinterRules/>
    <details>
      <summary>"Keys"</summary>
      <p>"Tab to the marsh, move with the arrows, and lay a tile with Enter."</p>
      <shortcuts.Sheet commands={keys.commands}/>
    </details>
    <button class="primary" on.click={on.close()}>"Back to the marsh"</button>
  </dialog.Dialog>
}

view RingedRules() {
  <h3>"The ringed starling"</h3>
  <p>
    "One bird in every flock has a bright ring, so that you can follow her. On her first night she "
    "takes the deepest roost, and after that she goes back to the tile where she last slept. If it "
    "has no perches, or the whole flock sleeps deeper, she moves to the nearest roost that will take "
    "her. By day, a small ring marks her tile. She's one of the birds counted, and changes no score."
  </p>
}

view WinterRules() {
  (tiles, days) = (Term.winter.tiles_per_day, Term.winter.days)
  goals = Site.all.map(site => "{site.birds_per_snowflake.with_commas()} at {site.title}")

  <h3>"The winter"</h3>
  <p>
    "On the twelfth night you can stay for {days} more days. Each has "
    "{tiles} tiles, and one more for each of last night's volunteers. You can watch "
    "its dusk with tiles unlaid, but they're lost. Each weather comes twice, never two days running, "
    "and the outlook shows today's and the next two days'."
  </p>
  <ul>
    <li>
      <strong>"Frost"</strong>
      " turns water that touches dry land or the fence to ice. Ice is dry land, and doesn't make "
      "pasture feed more."
    </li>
    <li>
      <strong>"Flood"</strong>
      " makes open water of drained field, pasture and path that touch two or more tiles of water. "
      "Oaks and the gate stay dry."
    </li>
    <li>
      <strong>"Gale"</strong>
      " leaves reeds just two steps in with no perches, so they aren't roosts."
    </li>
    <li>
      <strong>"Fog"</strong>
      " lets pasture feed birds only within {feeding_range(:fog)} steps of golden reeds."
    </li>
  </ul>
  <p>
    "Ice and floods don't spread, and the weather never changes what you laid. A move changes the "
    "tile underneath. Point at a tile, or slide a finger to it, to see what the weather has done."
  </p>
  <p>
    "A winter scores " <strong>"the sum of its flocks"</strong>
    ", and earns up to three snowflakes: one for each {goals.join(", or ")}. It never changes a "
    "season's record or stars. Another winter begins again from the twelfth night."
  </p>
}

// A slice through a bed, from one dry bank to the other.
view BedDiagram() {
  <figure>
    <div class="slice">
      for position, depth in [0, 1, 2, 3, 4, 3, 2, 1, 0] key position {
        <span class.dry={depth == 0} class.edge={depth == 1} style.height="{26 + 11 * depth}px">
          if depth == 0 { "dry" } else { "{perches_at_depth(depth)}" }
        </span>
      }
    </div>
    <figcaption>"The perches on each tile, across a bed. The deepest fill first."</figcaption>
  </figure>
}

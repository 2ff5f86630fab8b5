// The season's evenings so far.
import fields
import extra/data_table { column }
import widgets/dialog
import ./game

data Entry { day: Int, birds: Int, food: Int, perches: Int, volunteers: Int }
Entry is fields.Fields

fn entries() -> List<Entry> {
  List.filled_by(game.season.evenings.size, index => {
    evening = game.season.evenings[index]
    Entry {
      day: index + 1,
      birds: evening.birds(),
      food: evening.food,
      perches: evening.perches,
      volunteers: evening.volunteers,
    }
  })
}

pub view Journal(on.close) {
  live columns = [
    column("day", "Day"),
    column("birds", "Starlings"),
    column("food", "Food", numeric: true),
    column("perches", "Perches", numeric: true),
    column("volunteers", "Volunteers", numeric: true),
  ]
  live table = data_table.table(entries(), entry => "{entry.day}", @columns)

  <dialog.Dialog class="roomy" aria-label="Journal" on.close={on.close()}>
    <h2 tabindex="-1" autofocus>"Journal"</h2>
    <data_table.Table
      table={@table}
      label="Evenings"
      empty="The first entry comes at dusk."
      cards={false}
    >
      view cell(entry, field) {
        match field {
          "birds" => <FlockBar birds={entry.birds}/>
          "food" => "{entry.food.with_commas()}"
          "perches" => "{entry.perches.with_commas()}"
          else => "{@table.cell_text(entry, field)}"
        }
      }
    </data_table.Table>
    <button class="primary" on.click={on.close()}>"Back to the marsh"</button>
  </dialog.Dialog>
}

view FlockBar(birds: Int) {
  <span class="flock">
    <span style.width="{birds * 100 / max(game.season.best_flock(), 1)}%"></span>
    <strong>{birds.with_commas()}</strong>
  </span>
}

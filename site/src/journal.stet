// The season's evenings so far, and then its winter's.
import fields
import extra/data_table { column }
import widgets/dialog
import ./game
import ./rules/stretch { Term }
import ./words

data Entry { day: Int, birds: Int, food: Int, perches: Int, volunteers: Int }
Entry is fields.Fields

fn entries() -> List<Entry> {
  evenings = game.season.all_evenings()
  List.filled_by(evenings.size, index => {
    evening = evenings[index]
    Entry {
      day: index + 1,
      birds: evening.birds(),
      food: evening.food,
      perches: evening.perches,
      volunteers: evening.volunteers,
    }
  })
}

pub view Journal(on.close) {
  live columns = [
    column("day", "Day"),
    column("birds", "Starlings"),
    column("food", "Food", numeric: true),
    column("perches", "Perches", numeric: true),
    column("volunteers", "Volunteers", numeric: true),
  ]
  live table = data_table.table(entries(), entry => "{entry.day}", @columns)
  live largest = entries().map(entry => entry.birds).max() else 0

  <dialog.Dialog class="roomy" aria-label="Journal" on.close={on.close()}>
    <h2 tabindex="-1" autofocus>"Journal"</h2>
    <data_table.Table
      table={@table}
      label="Evenings"
      empty="The first entry comes at dusk."
      cards={false}
    >
      view cell(entry, field) {
        match field {
          "day" => <Day day={entry.day}/>
          "birds" => <FlockBar birds={entry.birds} largest={@largest}/>
          "food" => "{entry.food.with_commas()}"
          "perches" => "{entry.perches.with_commas()}"
          else => "{@table.cell_text(entry, field)}"
        }
      }
    </data_table.Table>
    <button class="primary" on.click={on.close()}>"Back to the marsh"</button>
  </dialog.Dialog>
}

view Day(day: Int) {
  winter_day = day - Term.twelve_days.days

  if game.season.winter() is some(winter) and winter_day > 0 {
    <span class="winter-day">"Winter {winter_day}"</span>
    " " <span class="weather">{words.weather_name(winter.order[winter_day - 1])}</span>
  } else {
    "{day}"
  }
}

view FlockBar(birds: Int, largest: Int) {
  <span class="flock">
    <span style.width="{birds * 100 / max(largest, 1)}%"></span>
    <strong>{birds.with_commas()}</strong>
  </span>
}

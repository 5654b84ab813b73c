// The almanac, with a table for each finished year.
import fields
import extra/data_table
import widgets/dialog
import ../rules/almanac { Entry }
import ../rules/herd { Dye }
import ../rules/tally { HerdYear }
import ../rules/weather

// One herd's year in one valley.
data Line { dye: Dye, herd: Text, is_left_alone: Bool, figures: HerdYear }

Line is fields.Fields

const columns = [
  ("herd", "Herd"),
  ("figures.score", "Score"),
  ("figures.began", "Began"),
  ("figures.born", "Born"),
  ("figures.starved", "Starved"),
  ("figures.died_old", "Old age"),
  ("figures.left", "Left"),
  ("figures.mean_fat", "Fat"),
]

pub view Almanac(entries: List<Entry>, on.close) {
  <dialog.Dialog class="almanac" aria-label="Almanac" on.close={on.close()}>
    <h2 tabindex="-1" autofocus>"Almanac"</h2>
    if entries.is_empty() { <p>"The first year isn't over yet."</p> }
    for entry in entries key entry.year {
      <Year entry={entry}/>
    }
    <button class="primary" on.click={on.close()}>"Back to the valley"</button>
  </dialog.Dialog>
}

view Year(entry: Entry) {
  live heading = "Year {entry.year} · {weather.spring_of(entry.year).title}"
  live table = data_table.table(
    lines_of(entry),
    line => line.herd,
    columns.map(((field, label)) => data_table.column(field, label, sortable: false)),
  )

  <section>
    <header>
      <h3>{@heading}</h3>
      if entry.alone is none { <em>"Not painted"</em> }
    </header>
    <data_table.Table table={@table} label={@heading} cards={false}>
      view cell(line, field) {
        match field {
          "herd" => <span class="dye-{line.dye.name}" class.alone={line.is_left_alone}>
            {line.herd}
          </span>
          "figures.score" => "{line.figures.score}%"
          "figures.mean_fat" => "{fat_text(line.figures)}"
          else => "{@table.cell_text(line, field)}"
        }
      }
    </data_table.Table>
  </section>
}

fn fat_text(figures: HerdYear) -> Text {
  kilograms = figures.mean_fat else return "—"
  "{kilograms} kg"
}

fn lines_of(entry: Entry) -> List<Line> {
  var lines = List<Line>()
  for place, dye in Dye.all {
    herd = if entry.alone is none { "{dye.title}" } else { "{dye.title}, painted" }
    lines.push(Line { dye, herd, is_left_alone: false, figures: entry.herds[place] })
    alone = entry.alone else continue
    lines.push(Line {
      dye,
      herd: "{dye.title}, left alone",
      is_left_alone: true,
      figures: alone[place],
    })
  }

  lines
}

test "a herd with no elk left has a dash for its fat" {
  gone = HerdYear { score: 9, began: 3, born: 0, starved: 3, died_old: 0, left: 0, mean_fat: none }
  expect fat_text(gone) == "—"
  expect fat_text(HerdYear { ..gone, starved: 2, left: 1, mean_fat: 0 }) == "0 kg"
}

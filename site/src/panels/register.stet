// Every beam in one table, for finding the work that matters.
import fields
import extra/data_table { column }
import ../picture/girder { Look }
import ../rules/survey
import ../session
import ../words
import ./beam_link { BeamLink }

data Row { at: Int, name: Text, look: Look, steel: Int, daily_loss: F64, load: Int }
Row is fields.Fields

fn row_for(at: Int) -> Row {
  beam = session.current.beams[at]
  Row {
    at,
    name: session.current.name_of(at),
    look: girder.look_of(beam),
    steel: beam.steel_percent(),
    daily_loss: beam.daily_loss(session.current.design.exposures[at]),
    load: session.loads[at].percent,
  }
}

pub view Register() {
  var query = data_table.Query { page_size: 10 }
  live rows = session.current.positions().map(row_for)
  live columns = [
    column("name", "Beam"),
    column("look", "Surface"),
    column("load", "Load", numeric: true),
    column("steel", "Steel", numeric: true),
    column("daily_loss", "Loss a day", numeric: true),
  ]
  live table = data_table.table(
    @rows,
    row => row.name,
    @columns,
    @query,
    default_sort: "-load",
    on.query: @query = value,
  )

  <section class="panel register">
    <h2 class="caption">"Every beam, under the worst of the next four trains"</h2>
    <data_table.Table table={@table} label="Beams" cards={false}>
      view cell(row, field) {
        match field {
          "name" => <BeamLink at={row.at}/>
          "look" => <span class="swatch look-{row.look.name}">{row.look.label}</span>
          "steel" => "{row.steel}%"
          "daily_loss" => "{row.daily_loss.to_fixed(1)}%"
          else => <strong class="band-{survey.band(row.load).name}">{words.load(row.load)}</strong>
        }
      }
    </data_table.Table>
    <div class="pages"><data_table.Footer table={@table}/></div>
  </section>
}

// Every beam in one table, for finding the work that matters.
import fields
import extra/data_table { column }
import ../picture/girder { Look }
import ../rules/surface { paint_percent }
import ../rules/survey
import ../session
import ../words
import ./beam_link { BeamLink }

// The Surface column sorts by `surface_key`: by look, and then by how much dry paint is left.
data Row {
  at: Int,
  name: Text,
  look: Look,
  paint: Int?,
  surface_key: Text,
  steel: Int,
  daily_loss: F64,
  load: Int,
}

Row is fields.Fields

fn row_for(at: Int) -> Row {
  beam = session.play.game.beams[at]
  look = girder.look_of(beam)
  paint = if look == :paint and beam.surface is :painted(life) {
    some(paint_percent(life))
  } else {
    none
  }

  Row {
    at,
    name: session.play.game.name_of(at),
    look,
    paint,
    // Wet paint is as good as new.
    surface_key: "{Int(look)} {(paint else 100).zero_pad(3)}",
    steel: beam.steel_percent(),
    daily_loss: beam.daily_loss(session.play.game.design.exposures[at]),
    load: session.loads[at].percent,
  }
}

pub view Register() {
  var query = data_table.Query { page_size: 10 }
  live rows = session.play.game.positions().map(row_for)
  live columns = [
    column("name", "Beam"),
    column("surface_key", "Surface"),
    column("load", "Load", numeric: true),
    column("steel", "Steel", numeric: true),
    column("daily_loss", "Loss a day", numeric: true),
  ]
  live table = data_table.table(
    @rows,
    row => row.name,
    @columns,
    @query,
    default_sort: "-load",
    on.query: @query = value,
  )

  <section class="panel register">
    <h2 class="caption">"Every beam, under the worst of the next four trains"</h2>
    <data_table.Table table={@table} label="Beams" cards={false}>
      view cell(row, field) {
        match field {
          "name" => <BeamLink at={row.at}/>
          "surface_key" => <span class="swatch look-{row.look.name}">
            if row.paint is some(percent) {
              "{row.look.label} {percent}%"
            } else {
              {row.look.label}
            }
          </span>
          "steel" => "{row.steel}%"
          "daily_loss" => "{row.daily_loss.to_fixed(1)}%"
          else => <strong class="band-{survey.band(row.load).name}">{words.load(row.load)}</strong>
        }
      }
    </data_table.Table>
    <div class="pages"><data_table.Footer table={@table}/></div>
  </section>
}

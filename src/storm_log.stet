// The table of the storms that have arrived, and what each did to the two towers.
import extra/term_ui as ui
import extra/tui { Style }
import ./calendar
import ./game { Game }
import ./sway { Motion }
import ./weather { StormId }
import ./words

// Each column after the storm's name is set against its right edge.
const name_width = 6
const widths = [8, 8, 8, 7, 8, 7, 7, 7, 10]

pub fn show(season: Game, last_tries: [Motion?], picked: StormId) {
  if season.arrivals.is_empty() { return ui.label("No storm has arrived yet.") }

  ui.column(() => {
    heading = Style { dim: true }
    ui.label("Worst motion".pad_start(52) + "Notices".pad_start(12), style: heading)
    titles = ["Arrived", "Floors", "Cable", "Brake", "Mine", "Ghost", "Mine", "Ghost", "Last try"]
    ui.label(in_columns("Storm", titles), style: heading)
    for id in 0..season.arrivals.size { line(season, id, last_tries[id], is_picked: id == picked) }
  })
}

fn line(season: Game, id: StormId, last_try: Motion?, is_picked: Bool) {
  (storm, arrival) = (season.weather.storms[id], season.arrivals[id])
  lost = season.real.tenants.notices_naming(id)
  text = in_columns(storm.name, [
    calendar.date(storm.start),
    "{arrival.floors}",
    words.cable(arrival.pendulum),
    "{arrival.pendulum.brake}",
    words.percent(season.real.worst_motions[id]),
    words.percent(season.ghost.worst_motions[id]),
    "{lost}",
    "{season.ghost.tenants.notices_naming(id)}",
    if last_try is some(worst) { words.percent(worst) } else { "" },
  ])

  style = if lost > 0 { Style { color: :red, bold: true } } else { Style {} }
  ui.label(text, style: Style { ..style, reverse: is_picked })
}

fn in_columns(name: Str, cells: [Str; 9]) -> Text {
  var text = name.pad_end(name_width)
  for column, cell in cells { text.add(cell.pad_start(widths[column])) }
  text
}

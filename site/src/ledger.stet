// The table of trials, each shown stop by stop and checked against the tolls that the player has in
// mind.
import extra/data_table { column }
import ./deductions { Sum }
import ./desk
import ./evidence { Entry }
import ./journey
import ./rosette { par }
import ./session
import ./village_name { RouteName, VillageName }

pub view Ledger() {
  live entries = evidence.entries(session.game.trials, desk.beliefs)
  live columns = [
    column("number", "No.", cell_class: "muted"),
    column("route", "Route", cell_class: "wrap", has_data: false),
    column("sent", "Sent"),
    column("arrived", "Arrived"),
    column("lost", "Lost"),
    column("check", "Your tolls", cell_class: "wrap", has_data: false),
  ]
  live table =
    data_table.table(@entries, entry => "{entry.number}", @columns, default_sort: "-number")

  <section class="panel padded ledger">
    <header>
      <h2>"Ledger"</h2>
      <p>"{@entries.size.with_noun("trial load", "trial loads")} · par {par(session.game)}"</p>
    </header>
    if @entries.is_empty() {
      <p class="blank muted">"Each trial load will be written down here."</p>
    } else {
      <data_table.Table table={@table} label="Trial loads" cards={false}>
        view row(index, row) {
          <data_table.TableRow table={@table} index={index} row={row} class="trial">
            view cell(entry, field) {
              match field {
                "route" => <RouteButton number={entry.number}/>
                "check" => <Check entry={entry}/>
                else => "{@table.cell_text(entry, field)}"
              }
            }
          </data_table.TableRow>
          // On a phone, the route's column is too narrow for these. The table counts one row for
          // each trial, after its header, so this one shares the trial's number.
          <tr class="stops" aria-rowindex={index + 2}>
            <td></td>
            <td colspan={@columns.size - 1}><Stops number={row.record.number}/></td>
          </tr>
        }
      </data_table.Table>
    }
    if @entries.size > 10 { <data_table.Footer table={@table}/> }
  </section>
}

view RouteButton(number: Int) {
  trial = session.game.trials.get(number - 1) else return

  <button
    class="plain"
    aria-label="Take {session.country.route_name(trial.route)} again, as in trial {number}"
    disabled={journey.is_on_road or session.stage != :deducing}
    on.click={desk.set_route(trial.route)}
  >
    <span><RouteName route={trial.route}/></span>
  </button>
}

view Stops(number: Int) {
  trial = session.game.trials.get(number - 1) else return

  <ol aria-label="Trial {number}, stop by stop">
    for i, line in session.game.lines(trial) key i {
      <li>
        <VillageName village={line.village}/>" "
        <Sum brought={line.brought} taken={line.taken} left={line.left}/>
      </li>
    }
  </ol>
}

view Check(entry: Entry) {
  match entry.fit() {
    :unchecked => <span class="muted">"–"</span>
    :fits => <span class="fits">"✓ fit"</span>
    :misfits(loss) => <span class="misfits">"✗ would lose {loss}"</span>
  }
}

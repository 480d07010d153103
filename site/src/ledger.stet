// The same forces as the arrows show, as a table, with the weights added up.
import fields
import extra/data_table
import ./forces { Forces, forces_in, own_weights }
import ./loads { is_grounded }
import ./panel { Panel }
import ./words { sideways }
import ./works { Works }

data Entry { pier: Text, own: Int, stones: Int, above: Int, load: Int, resists: Int, thrust: Text }
Entry is fields.Fields

pub view Ledger(works: Works, on.close) {
  live forces = forces_in(works)
  live columns = [
    data_table.column("pier", "Pier"),
    data_table.column("own", "Own weight", numeric: true),
    data_table.column("stones", "Stones", numeric: true),
    data_table.column("above", "From above", numeric: true),
    data_table.column("load", "Load", numeric: true),
    data_table.column("resists", "Resists", numeric: true),
    data_table.column("thrust", "Unbalanced thrust", sortable: false),
  ]
  live table = data_table.table(entries(works, @forces), entry => entry.pier, @columns)

  <Panel title="The mason's ledger" on.close={on.close()}>
    <dl class="stats">
      <div><dt>"Weight built"</dt><dd>"{own_weights(works).sum()}"</dd></div>
      <div>
        <dt>"To the ground by piers"</dt><dd>"{grounded(works, @forces, by_piers: true)}"</dd>
      </div>
      <div>
        <dt>"To the ground by frames"</dt><dd>"{grounded(works, @forces, by_piers: false)}"</dd>
      </div>
    </dl>
    <data_table.Table table={@table} label="Piers"/>
  </Panel>
}

fn grounded(works: Works, forces: Forces, by_piers: Bool) -> Int {
  var total = 0
  for id, part in works.plan.parts {
    if part.is_pier() == by_piers and is_grounded(part, works.stages[id]) {
      total += forces.loads[id]
    }
  }

  total
}

fn entries(works: Works, forces: Forces) -> List<Entry> {
  weights = own_weights(works)
  var found = List<Entry>()
  for id, part in works.plan.parts {
    if not part.is_pier() or works.stages[id] is :unbuilt { continue }
    found.push(Entry {
      pier: part.name,
      own: part.weight,
      stones: weights[id] - part.weight,
      above: forces.loads[id] - weights[id],
      load: forces.loads[id],
      resists: forces.resistance(id),
      thrust: if forces.pushes[id] == 0 { "none" } else { sideways(forces.pushes[id]) },
    })
  }

  found
}

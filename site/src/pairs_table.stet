// The pairs on a list, and who in each has sealed.
import icons { Icon }
import extra/data_table { DataTable }
import widgets/relative_time { RelativeTime }
import ../../src/pairs { Participant, Progress }
import ./pair_menu { PairMenu }

pub view PairsTable(rows: List<Progress>, may_add: Bool) {
  live columns = [
    data_table.column("first.name", "People", also_shows: [
      "first.email", "second.name", "second.email",
    ]),
    data_table.column("status", "Status", filter: true),
    data_table.column("invited_at", "Invited"),
    data_table.actions_column("Actions"),
  ]
  live table = data_table.table(rows, pair => pair.id, @columns, default_sort: "-invited_at")

  <DataTable table={@table} label="Pairs">
    view cell(pair, field) {
      match field {
        "first.name" => <div class="people">
          <Person person={pair.first}/><Person person={pair.second}/>
        </div>
        "status" => <StatusBadge status={pair.status}/>
        "actions" => <PairMenu pair={pair} may_add={may_add}/>
        else => <RelativeTime at={pair.invited_at} is_past={true}/>
      }
    }
  </DataTable>
}

view Person(person: Participant) {
  <div class="person">
    <div>
      <strong>"{person.name} "</strong>
      if person.is_sealed {
        <span class="badge success"><Icon name={icons.lock}/>"Sealed"</span>
      } else {
        <span class="badge">"Not yet"</span>
      }
    </div>
    <small class="muted">{person.email}</small>
  </div>
}

view StatusBadge(status: pairs.Status) {
  match status {
    :answering => <span class="status warning">"Answering"</span>
    :finished => <span class="status success">"Finished"</span>
    :withdrawn => <span class="status">"Withdrawn"</span>
  }
}

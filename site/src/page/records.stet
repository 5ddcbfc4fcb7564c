// The sheet with the pecking order, the stream's accounts, and the trout that were landed.
import icons { Icon }
import extra/data_table
import widgets/dialog
import ./controls
import ./news { Dot }
import ./report { Catch, Entry, Profile, Report }

pub view Records(report: Report, on.close) {
  <dialog.Sheet side={:right} class="records" aria-label="The keeper's book" on.close={on.close()}>
    <header>
      <h2>"The pecking order"</h2>
      <button class="ghost icon" aria-label="Close" on.click={on.close()}>
        <Icon name={icons.x}/>
      </button>
    </header>
    <PeckingOrder
      school={report.trout}
      on.pick={
        controls.follow(value)
        on.close()
      }
    />
    <div class="accounts">
      <Account title="Energy that came in" entries={report.income}/>
      <Account title="Where it is now" entries={report.outgoings}/>
    </div>
    <section class="catches">
      <h2>"Landed"</h2>
      if report.catches.is_empty() {
        <p>"No trout has been landed yet."</p>
      } else {
        <Catches catches={report.catches}/>
      }
    </section>
  </dialog.Sheet>
}

view PeckingOrder(school: List<Profile>, on.pick: Int) {
  live columns = [
    data_table.column("name", "Trout"),
    data_table.column("length", "cm", numeric: true),
    data_table.column("address", "Lie"),
    data_table.column("reserve", "Energy", numeric: true),
  ]
  live table = data_table.table(school, trout => "{trout.id}", @columns, default_sort: "-length")

  <data_table.Table
    table={@table}
    class="pecking"
    label="Trout"
    empty="There are no trout just now."
    cards={false}
  >
    view cell(trout, field) {
      match field {
        "name" => <button
          class="link"
          aria-label="Follow {trout.name}"
          on.click={on.pick(trout.id)}
        >
          <Dot trout={trout.id}/>{trout.name}
        </button>
        "reserve" => "{trout.reserve.with_commas()}"
        else => "{@table.cell_text(trout, field)}"
      }
    }
  </data_table.Table>
}

view Catches(catches: List<Catch>) {
  live columns = [
    data_table.column("name", "Trout", sortable: false),
    data_table.column("length", "cm", sortable: false, numeric: true),
    data_table.column("pattern", "Pattern", sortable: false),
    data_table.column("address", "Lie", sortable: false),
    data_table.column("fate", "Fate", sortable: false),
  ]
  live table = data_table.table(catches, one => "{one.rank}", @columns)

  <data_table.Table table={@table} label="Trout that were landed" cards={false}/>
}

view Account(title: Str, entries: List<Entry>) {
  <dl>
    <div class="total">
      <dt>{title}</dt><dd>{entries.sum(entry => entry.units).with_commas()}</dd>
    </div>
    for entry in entries key entry.label {
      <div><dt>{entry.label}</dt><dd>{entry.units.with_commas()}</dd></div>
    }
  </dl>
}

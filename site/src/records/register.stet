// The register of bikes that have been reported missing.
import fields
import icons { Icon }
import locale
import time { Date }
import extra/data_table { DataTable }
import ../depot
import ../rules/fleet { Bike }
import ./backup { BackupButtons }
import ./bike_form { BikeForm }
import ./missing_again { MissingAgainForm }

data Row { plate: Text, number: Text, batch: Text, last_dock: Text, lost_on: Date, status: Text }
Row is fields.Fields

type Form = closed | adding | editing(Bike) | missing_again(Bike)

pub view Register() {
  var open_form = Form.closed

  live columns = [
    data_table.column("plate", "Plate"),
    data_table.column("number", "Frame number", cell_class: "stamped"),
    data_table.column("batch", "Batch", filter: true),
    data_table.column("last_dock", "Last dock"),
    data_table.column("lost_on", "Last seen"),
    data_table.column("status", "Status", filter: true),
    data_table.actions_column("Actions"),
  ]
  live table = data_table.table(
    depot.fleet.bikes.map(row_for),
    row => row.plate,
    @columns,
    default_sort: "-lost_on",
  )

  fn correct(plate: Str) { @open_form = :editing(find_bike(plate) else return) }

  fn report_again(plate: Str) { @open_form = :missing_again(find_bike(plate) else return) }

  <div class="stack">
    <header class="screen-head">
      missing = depot.fleet.missing().size
      <hgroup>
        <h2>"Missing bikes"</h2>
        <p>"{missing} missing, {depot.fleet.bikes.size - missing} recovered"</p>
      </hgroup>
      <BackupButtons/>
      <button class="primary" on.click={@open_form = :adding}>
        <Icon name={icons.plus}/>"Report a bike"
      </button>
    </header>
    <div class="sheet">
      <DataTable table={@table} label="Register" empty="No bike has been reported missing.">
        view cell(row, field) {
          match field {
            "plate" => <span class="number-plate">{row.plate}</span>
            "status" => <div class="row">
              <span class="badge" class.success={row.status != "Missing"}>{row.status}</span>
              if row.status != "Missing" {
                <button
                  class="small outlined"
                  aria-label="Missing again: bike {row.plate}"
                  on.click={report_again(row.plate)}
                >
                  "Missing again"
                </button>
              }
            </div>
            "actions" => <button
              class="ghost icon small"
              aria-label="Edit bike {row.plate}"
              on.click={correct(row.plate)}
            >
              <Icon name={icons.pencil}/>
            </button>
            "lost_on" => "{locale.date(row.lost_on)}"
            else => "{@table.cell_text(row, field)}"
          }
        }
      </DataTable>
    </div>
    match @open_form {
      :closed => {}
      :adding => <BikeForm original={none} on.close={@open_form = :closed}/>
      :missing_again(bike) => <MissingAgainForm bike={bike} on.close={@open_form = :closed}/>
      :editing(bike) => <BikeForm original={bike} on.close={@open_form = :closed}/>
    }
  </div>
}

fn find_bike(plate: Str) -> Bike? {
  depot.fleet.bikes.first_where(bike => "{bike.plate}" == plate)
}

fn row_for(bike: Bike) -> Row {
  Row {
    plate: "{bike.plate}",
    number: bike.number(),
    batch: depot.fleet.batch_of(bike).name,
    last_dock: bike.last_dock,
    lost_on: bike.lost_on,
    status: if bike.is_missing() { "Missing" } else { "Recovered" },
  }
}

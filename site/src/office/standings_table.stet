// The vendors who are in the running for a pitch.
import icons { Icon }
import extra/data_table
import /share/shifts { short_date }
import /src/standings { Contender }

pub view StandingsTable(contenders: List<Contender>) {
  live most = contenders.first()?.shifts else 0
  live columns = [
    data_table.column("name", "Vendor"),
    data_table.column("shifts", "Recent shifts"),
    data_table.column("started", "Started here"),
    data_table.column("needed", "To become the regular"),
  ]
  live table = data_table.table(contenders, vendor => vendor.vendor_id, @columns)

  <data_table.Table
    table={@table}
    label="Standings"
    empty="No recent shift counts here, so this pitch has no regular."
  >
    view cell(vendor, field) {
      match field {
        "name" => <a class="row-link" href="/office/vendors/{vendor.vendor_id}">{vendor.name}</a>
        "shifts" => <span class="count">
          <i
            class.leading={vendor.needed == 0}
            style.width="{vendor.shifts * 100 / max(1, @most)}%"
          ></i>
          <b>"{vendor.shifts}"</b>
        </span>
        "started" => "{short_date(vendor.started)} {vendor.started.year}"
        else => if vendor.needed == 0 {
          <span class="regular-mark"><Icon name={icons.star}/>"The regular"</span>
        } else {
          "{vendor.needed} more"
        }
      }
    }
  </data_table.Table>
}

// The office's list of vendors.
import icons { Icon }
import extra/data_table
import /src/newcomers
import /src/vendors
import ../layout { Shell }
import ./newcomer_list { NewcomerList }
import ./vendor_forms { NewVendorDialog }

view VendorsScreen() at "/office/vendors" in Shell {
  live listed = await Server.vendors.list()
  live waiting = await Server.newcomers.list()
  live columns = [
    data_table.column("details.name", "Vendor"),
    data_table.column("details.badge", "Badge"),
    data_table.column("signs_in", "Books"),
    data_table.column("has_left", "Status"),
  ]
  live table = data_table.table(@listed, vendor => vendor.id, @columns)
  var is_adding = false

  <title>"Vendors"</title>
  <header>
    <h1>"Vendors"</h1>
    <button class="primary" on.click={@is_adding = true}>
      <Icon name={icons.plus}/>"Add a vendor"
    </button>
  </header>
  if not @waiting.is_empty() { <NewcomerList waiting={@waiting} listed={@listed}/> }
  <div class="table-search"><data_table.Search table={@table}/></div>
  <data_table.Table
    table={@table}
    label="Vendors"
    empty="Add your vendors here, or have them create an account."
  >
    view cell(vendor, field) {
      match field {
        "details.name" => <a class="row-link" href="/office/vendors/{vendor.id}">
          {vendor.details.name}
        </a>
        "signs_in" => if vendor.signs_in { "Online" } else { "Through the office" }
        "has_left" => <span class="status" class.success={not vendor.has_left}>
          if vendor.has_left { "Has left" } else { "Selling" }
        </span>
        else => "{@table.cell_text(vendor, field)}"
      }
    }
  </data_table.Table>
  if @table.page_count > 1 { <data_table.Footer table={@table}/> }
  if @is_adding { <NewVendorDialog on.close={@is_adding = false}/> }
}

// A vendor's first screen.
import server/backend { User }
import ./access
import ./state { State }

pub data Overview { name: Text, has_left: Bool }

// This is none for an account that isn't a vendor's.
export query overview(user: User, db: State) -> Overview? {
  viewer = access.viewer(db, user)
  vendor = access.vendor(db, viewer, try viewer.vendor_id)
  Overview { name: vendor.name, has_left: vendor.has_left }
}

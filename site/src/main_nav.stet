// The links to each person's screens.
import icons { Icon }
import router

pub view MainNav(is_office: Bool, is_vendor: Bool) {
  <nav>
    if is_office {
      <NavLink to="/office/day"><Icon name={icons.clipboard_check}/>"Day sheet"</NavLink>
      <NavLink to="/office/pitches"><Icon name={icons.map_pin}/>"Pitches"</NavLink>
      <NavLink to="/office/vendors"><Icon name={icons.users}/>"Vendors"</NavLink>
      <NavLink to="/people"><Icon name={icons.key_round}/>"People"</NavLink>
    } else {
      <NavLink to="/"><Icon name={icons.house}/>"Home"</NavLink>
      if is_vendor {
        <NavLink to="/book"><Icon name={icons.calendar_plus}/>"Book"</NavLink>
        <NavLink to="/record"><Icon name={icons.history}/>"Record"</NavLink>
      }
    }
    <NavLink to="/rules"><Icon name={icons.book_open}/>"Rules"</NavLink>
  </nav>
}

// A link is also current on the screens below its address.
view NavLink(to: Href, children: view()) {
  live path = "/{router.segments().join("/")}"

  <a href={to} aria-current={if @path == "{to}" or @path.starts_with("{to}/") { "page" }}>
    children()
  </a>
}

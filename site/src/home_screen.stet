// The first screen, which depends on who has signed in.
import icons { Icon }
import router
import ../../src/account
import ../../src/home
import ./layout { Shell }
import ./vendor/vendor_home { VendorHome }

view HomeScreen() at "/" in Shell {
  live is_office = await Server.account.is_staff()
  live overview = await Server.home.overview()

  task send_office_on {
    run while @is_office

    router.replace("/office/day")
  }

  if @overview is some(overview) {
    <VendorHome overview={overview}/>
  } else if not @is_office {
    <div class="empty">
      <Icon name={icons.hourglass}/>
      <h1>"The office will let you in"</h1>
      <p>
        "Your account is ready. Once the office has matched it to you, you can book pitches here."
      </p>
    </div>
  }
}

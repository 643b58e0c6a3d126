// The first address sends each person to the screen that they'd want first.
import router
import ./layout { Shell }
import ../../src/account

view HomeScreen() at "/" in Shell {
  live me = await Server.account.me()

  task forward {
    if @me.is_instructor { router.replace("/class") } else { router.replace("/progress") }
  }
}

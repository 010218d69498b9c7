// The first screen, which depends on who has signed in.
import ../../src/account
import ../../src/desk
import ./desk_view { Desk }
import ./layout { Shell }
import ./overview_view { FirmOverview }

view HomeScreen() at "/" in Shell {
  live me = await Server.account.me()
  live briefs = await Server.desk.mine()

  if @me.role is :lawyer { <Desk briefs={@briefs}/> } else { <FirmOverview/> }
}

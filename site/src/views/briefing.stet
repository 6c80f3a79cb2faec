// The town's panel, where a request is chosen.
import ../stores
import ./errands { Errands }
import ./options { Options }
import ./request { Call, RequestCard }
import ./warning { Unopened }

pub view Briefing() {
  if stores.reading == :unavailable { <Unopened/> }
  <RequestCard/>
  <Call/>
  <Errands/>
  <Options/>
}

import ./errand { Errand }
import ./pass { last_tick }
import ./verdict { judge }

test "no slice of the welcome screen's pass would be accepted by any citizen" {
  set_time_limit(2m)
  pass = welcome_pass()
  wanted = Errand.all.map(errand => errand.request().wanted)
  for tick in 0..=last_tick {
    slice = pass.slice_at(tick)
    for errand in Errand.all {
      expect (errand, tick, judge(slice, wanted[Int(errand)]).stars()) == (errand, tick, 0)
    }
  }
}

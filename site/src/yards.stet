// What stands in each errand's yard: the best slice that was delivered, or else the request.
import ./known
import ./paint/yard { center_of }
import ./progress
import ./rules/errand { Errand }
import ./rules/slice { Slice }

pub data Yard { errand: Errand, slice: Slice, is_delivered: Bool }

pub live all = Errand.all.map(errand => {
  request = known.commission_from(:citizen(errand)).request
  if progress.ledger.best(errand) is some(best) {
    Yard { errand, slice: request.pass.slice_at(best.tick), is_delivered: true }
  } else {
    Yard { errand, slice: request.wanted, is_delivered: false }
  }
})

// A yard's slice, when it has been carried this share of the way there from the square.
pub fn on_its_way(yard: Yard, share: F64) -> Slice {
  (low, high) = yard.slice.bounds()
  yard.slice.placed(yard.slice.center() + (center_of(yard.errand) - (low + high) / 2.0) * share)
}

// Borrow all, which takes the offers that the periods at risk list.
import ./cover { Cover, find_cover }
import ./desk { Desk }
import ./risks { find_risks }

// The plan afterwards, the offers that were taken, in order, and how many weren't.
pub data Borrowing { desk: Desk, taken: List<Cover> = [], passed_over: Int = 0 }

// Each offer was found as if it were the only one. So two may count on the same agent, or on the
// one agent that a line can spare, and then the lower one is passed over.
pub fn borrow_all(desk: Desk) -> Borrowing {
  var done = Borrowing { desk }
  for risk in find_risks(desk) {
    offer = find_cover(desk, risk) else continue
    if offer.renewed(done.desk) is some(cover) {
      done.desk = cover.applied_to(done.desk)
      done.taken.push(cover)
    } else {
      done.passed_over += 1
    }
  }

  done
}

// A grudge, from the moment that it begins until it's repaid.
import ./flock { Flock }
import ./shirkers
import ./sky { Sky }
import ./staging { make_debt, sky_of }
import ./tallies { BirdId }

const lender: BirdId = 0
const debtor: BirdId = 9

// The lender's limit is 20.15 s, and it has led a shirker for 20.20 s, which has since led it for
// `repaid` moments.
fn after_refusal(sizes: [Size], repaid: Int) -> Sky {
  var sky = sky_of(sizes)
  sky.flock = Flock(List.filled(sky.birds.size, 403), 80_000)
  expect shirkers.corrupt(edit sky, debtor)
  make_debt(edit sky, lender, debtor, 404)
  make_debt(edit sky, debtor, lender, repaid)
  sky
}

fn share_a_line(sky: Sky) -> Bool {
  sky.skeins.any(skein => skein.line.birds.has(lender) and skein.line.birds.has(debtor))
}

test "a shirker that has repaid one moment is kept out of the line, until it's spent and gives in" {
  var sky = after_refusal([9, 1], repaid: 1)
  while sky.birds[debtor].is_shirker {
    expect not share_a_line(sky) and sky.time() < 150
    sky.step()
  }

  expect sky.flock.share_of_strength(debtor) < 0.22
}

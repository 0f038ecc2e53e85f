// A foreman has to get the same replies, byte for byte, whatever was spent. So these catch a figure
// that's worked out from the amounts, or a refusal that depends on them.
import keys
import server/scenarios { Reply, anonymous }
import server/two_worlds
import ./stages { Stage }
import ./valuation { Kind }
import ./workshop { Book, add_design, bill, close, hire, owner, saved, server_keys, with_server }

with scenarios, Keys, keys.KeyChecks = server_keys()

// Enters costs and bills for every stage, in January and in February.
fn Book.spend_everywhere(self) {
  for day in ["2027-01-20", "2027-02-01"] {
    for stage in Stage.all {
      for kind in Kind.all { _ = saved(@spend(day, stage, kind, 98_765_432.10)) }
    }

    _ = saved(bill(day, Stage.all, :wages, 87_654_321.09))
  }
}

// One of each kind of write that a foreman makes, both taken and refused.
fn Book.do_a_foremans_work(self) {
  for day in ["2027-01-31", "2027-02-10"] {
    _ = @start(day, 5)
    for tiles in [1, 5000] {
      _ = @transfer(day, :pressing, tiles)
      _ = @breakage(day, :first_firing, tiles)
      _ = @repaint(day, :painting, tiles)
      _ = @count(day, :painting, [(tiles, 50)])
    }
  }

  for id in [1, 3, 10] { _ = @client.delete("/entries/{id}") }
}

test "a foreman can't tell what was spent, or whether anything was" {
  set_time_limit(5m)
  two_worlds.run(with_server, worlds => {
    (book, rui) = (add_design(), hire("Rui", :foreman))
    book.record_january_tiles()
    _ = saved(book.transfer("2027-01-31", :second_firing, 270))
    _ = saved(book.count("2027-01-31", :second_firing, []))
    closing = worlds.secretly_either(
      owner: owner(),
      outsiders: [copy rui, anonymous()],
      () => {
        book.spend_everywhere()
        close("2027-01")
      },
      () => close("2027-01"),
    )

    expect closing.status() == 200
    book.kept_by(rui).do_a_foremans_work()
    worlds.also_get([
      "{book.path}/blanks?tiles=500",
      "{book.path}/blanks?tiles=100000000",  // In one world, its cost is too large to show.
      "{book.path}/months/2027-01",
      "/months/2027-02",
      "/bills/1",
    ])
  })
}

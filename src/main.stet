// promo write PRICES OFFERS OUT [--baskets FILE] [--decisions FILE] [--max-products N]
// promo price PRICES FILE --store N --date DATE --items ITEMS
//
// Turns head office's overlapping offers into a promotion file for each store's checkouts.
import cli
import cores
import file_trees
import io
import system
import ./characters { hint, with_ordinary_spaces }
import ./checkout { Basket, Checkout, Line }
import ./cutting { MaxProducts }
import ./deals { Reais, Store }
import ./decisions { Decided, Decision }
import ./input { Listing, Prices }
import ./notation
import ./outcome
import ./release { Release }
import ./reports { Findings, Report }
import ./schedule
import ./sheet { Mistake }
import ./test_baskets { TestBasket }

// Nothing is written but by `save`, which only takes files that have been approved.
claim never uses files except [files.read, save]

// Writes promotion files for supermarket checkouts.
data Options { command: Command }

type Command =
  | write(Write)   // write a file for each store whose offers can be expressed
  | price(RingUp)  // print what a checkout charges for a basket

data Write {
  prices: cli.File,            // each store's shelf prices, as CSV
  offers: cli.File,            // the planned offers, as CSV
  out: cli.File,               // a new folder for the files and reports
  baskets: cli.File?,          // more test baskets with their advertised prices, as CSV
  decisions: cli.File?,        // which offer gives way where two conflict, as CSV
  max_products: MaxProducts?,  // the most products that a checkout can load in one group
}

data RingUp {
  prices: cli.File,  // each store's shelf prices, as CSV
  file: cli.File,    // the store's promotion file
  store: Store,      // the store's number
  date: Text,        // such as 31/03/2027
  items: Text,       // such as "2x7891000000011 1x7891000000028"
}

Options is cli.Cli { command as "COMMAND" }

Write is cli.Cli {
  prices as "PRICES",
  offers as "OFFERS",
  out as "OUT",
  baskets as "--baskets FILE",
  decisions as "--decisions FILE",
  max_products as "--max-products N"
}

RingUp is cli.Cli {
  prices as "PRICES", file as "FILE", date as "--date DATE", items as "--items ITEMS"
}

type Failure = bad_input(Text) | write_failed(Text)

// All that's kept of a store once it's done.
type Finished { store: Store, release: Release?, summary: Text, findings: Findings }

// Returns whether every store's file was released.
fn write(options: Write) -> Bool {
  // Nothing is saved unless there's a price and an offer. An empty export would otherwise pass as a
  // success, or end every store's promotions.
  claim before save(_, _, _) {
    (any input.prices(_) returned known { not known.shelves.is_empty() })
      and (any input.offers(_, _) returned listed { not listed.is_empty() })
  }

  // Bad input writes nothing.
  claim if fails Failure.bad_input(_) { save never called }

  prices = read_table(options.prices, text => input.prices(text))
  listings = read_table(options.offers, text => input.offers(text, prices))
  given = match options.baskets {
    some(file) => read_table(file, text => input.baskets(text, prices))
    none => Map<Store, List<TestBasket>>()
  }

  pairs = match options.decisions {
    some(file) => read_table(file, text => input.decision_rows(text, listings))
    none => List<Decision>()
  }

  decided = decisions.decided(pairs)
  stores = cores.map(prices.shelves.keys().sorted(), store => {
    finish(store, prices, listings, given, decided, options.max_products)
  })

  var findings = List<read Findings>()
  for done in stores { findings.push(done.findings) }
  offer_names = input.offer_names(listings)
  reported = reports.Run {
    stores: findings,
    given: pairs,
    product_names: prices.names,
    offer_names,
  }

  save(options.out.path(), stores, reported) catch e {
    fail Failure.write_failed("can't create {options.out}: {e}")
  }

  for done in stores { Console.print("store {done.store}: {done.summary}") }
  stores.all(done => done.release is not none)
}

fn finish(
  store: Store,
  prices: Prices,
  listings: [Listing],
  given: Map<Store, List<TestBasket>>,
  decided: Decided,
  max_products: MaxProducts?,
) -> Finished {
  // A store's file was approved for that store's plan and this limit, with all of head office's
  // baskets for it. Nobody pays more for what its groups leave out, but for the withdrawals that go
  // to withdrawn.csv, and those were decided.
  claim if result.release is some(file) {
    any release.approve(judged, groups, baskets, withdrawn, limit) returned approved {
      approved == file
        and approved.store == store
        and identical(judged, input.plan_for(store, prices, listings))
        and baskets == (given.get(store) else [])
        and limit == max_products
        and schedule.keeps_prices(judged, withdrawn, groups)
        and schedule.are_called_for(judged, decided, withdrawn)
        and reports.are_corrections(result.findings.corrections, judged, withdrawn)
    }
  }

  plan = input.plan_for(store, prices, listings)
  ended = outcome.of(plan, given.get(store) else [], decided, max_products)
  Finished {
    store,
    release: if ended.verdict is :released(approved, _) { approved } else { none },
    summary: reports.summary(plan, ended.verdict),
    findings: reports.findings(plan, prices.names, ended),
  }
}

// The folder appears whole or not at all. It has to be new, so that a store that's held now can't
// be left with a file from an earlier run.
fn save(out: Path, stores: [Finished], reported: reports.Run) {
  options = system.TreeOptions { max_total_bytes: Size.largest(), mode: 0o666 }
  file_trees.save_tree_with(out, options, (edit folder) => {
    for done in stores {
      approved = done.release else continue
      folder.add_file("store-{approved.store.zero_pad(4)}.prm", fill: add => add(approved.file))
    }

    for report in Report.all {
      folder.add_file("{report.name}.csv", fill: add => report.write(reported, text => add(text)))
    }
  })
}

fn ring_up(options: RingUp) -> Reais {
  prices = read_table(options.prices, text => input.prices(text))
  basket = basket_in(options, prices)
  file = io.read(options.file.path()) catch e { fail Failure.bad_input("{e.unquoted()}") }
  totals = Checkout.ring_up(file, options.store, [basket]) catch e {
    fail Failure.bad_input("{options.file}: line {e.line}: {e.reason}")
  }

  totals[0]
}

fn basket_in(options: RingUp, prices: Prices) -> Basket {
  day = notation.date(options.date)
    else fail Failure.bad_input("--date: expected {input.a_date}{hint(options.date)}")
  shelves = prices.shelves.get(options.store)
    else fail Failure.bad_input("store {options.store} has no prices")
  var lines = List<Line>()
  items = with_ordinary_spaces(options.items)
  for word in items.words() {
    (count, product) = notation.item(word) else fail Failure.bad_input(
      "--items: expected {input.an_item}, but got \"{word}\"{hint(word)}"
    )
    shelf = shelves.get(product)
      else fail Failure.bad_input("store {options.store} has no price for {product}")
    lines.push(Line { product, count, shelf })
  }

  Basket { day, lines }
}

fn read_table<T: Owned>(file: cli.File, parse: fn(Str) -> T fails Mistake) -> T {
  text = io.read_text(file.path()) catch e { fail Failure.bad_input("{e.unquoted()}") }
  parse(text) catch e {
    place = if e.line is some(line) { "{file}: line {line}" } else { "{file}" }
    fail Failure.bad_input("{place}: {e.message}")
  }
}

fn run(command: Command) -> u8 {
  match command {
    :write(options) => if write(options) { 0 } else { 1 }
    :price(options) => {
      Console.print("R$ {notation.amount_text(ring_up(options))}")
      0
    }
  }
}

// The library refuses a --store that isn't a number, and doesn't say what's in it.
fn with_hint(take error: cli.Error) -> cli.Error {
  (:bad_number, some(at)) = (error.reason, error.position) else return error
  cli.invalid("promo", "{error}{system.unquoted_line(hint(Env.args()[at]))}")
}

fn main() -> u8 {
  options = cli.read<Options>("promo", reject_repeats: true) catch e {
    return cli.report(with_hint(e))
  }

  run(options.command) catch failure {
    match failure {
      :bad_input(message) => io.report(2, "promo: {system.unquoted_line(message)}")
      :write_failed(message) => io.report(3, "promo: {system.unquoted_line(message)}")
    }
  }
}

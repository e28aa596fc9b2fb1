// broker --listen HOST:PORT [--data DIR] [--pause DURATION] [--warm-up DURATION]
//        [--lapse-after DURATION]
//
// Tells waiting shoppers about restocks, in waves that are sized to the stock. README.md describes
// the protocol and the settings.
import cli
import net
import system
import tasks
import server/listener
import server/saved_state
import ./answers
import ./arrivals
import ./dispatch
import ./lapses { LapseAfter }
import ./state { database }
import ./talk
import ./watches
import ./waves { Pause }
import ./stock
import ./shop
import ./shopper

// Only the background task sends waves.
claim never uses waves.review_batch except [dispatch.run]

// Only the shop's connections change the stock or report a purchase.
claim never uses stock.publish except [shop.serve]
claim never uses stock.record_sale except [shop.serve]

// Nothing but a purchase lets a shopper be told again in the same restock.
claim never uses watches.end_by_purchase except [stock.record_sale]

// A watch ends only by UNWATCH, a purchase or a lapse.
claim never uses watches.end except [watches.cancel, watches.end_by_purchase, lapses.check_batch]
claim never uses lapses.check_batch except [dispatch.run]

// Only a shopper's own connections answer.
claim never uses answers.pass except [shopper.serve]
claim never uses answers.unpass except [shopper.serve]
claim never uses answers.keep except [shopper.serve]

data Options is cli.Cli {
  listen: net.Address,            // where the shop and the shoppers connect
  data: cli.File?,                // the folder for the broker's data (data by default)
  pause: Pause = 10m,             // how long a wave has to buy before the next is sent
  warm_up: Duration = 10s,        // how long apps get to reconnect before the first wave
  lapse_after: LapseAfter = 24h,  // how long a shopper has to answer before a watch lapses
}

fn serve(options: Options, credentials: talk.Credentials) {
  has_listened = listener.serve(
    options.listen.host,
    options.listen.port,
    talk.options,
    port => Console.line("listening on {options.listen.line_with_port(port)}"),
    connection => talk.handle_connection(edit connection, credentials, options.pause),
    talk.send_goodbye,
    background: () => dispatch.run(options.warm_up, options.pause, options.lapse_after),
  )
  if not has_listened { tasks.quit(1) }
}

// The exit code is 2 for a bad setting, 3 if the data is in use, 4 if it's damaged, and 1 for any
// other failure.
fn main() {
  system.private_file_modes()  // so that this machine's other users can't read what it saves
  options = cli.read<Options>("broker")
  credentials = talk.Credentials.from_env()
  data: Path = options.data?.path() else "data"
  with saved_state.Store = database.open_in(data, saved_state.Options {}),
      arrivals.Desks = arrivals.new_desks() {
    database.upkeep().run(() => serve(options, credentials))
  }
}

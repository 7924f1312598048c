// Runs the tasks: one for each logger, and one that saves events and fills their files.
import tasks
import ./collector { Collector }
import ./config { Link, Options }
import ./event { Event }
import ./fetcher
import ./grace
import ./losses
import ./saver { Saver, are_stored_or_in }
import ./state { State }
import ./stop
import ./timeline { Margins }

// Collects events until the task is canceled, and then saves the open ones and the fills as they
// stand, as far as `--grace` allows. Returns how many couldn't be saved.
pub fn run(links: [Link], edit saver: Saver, options: Options) -> Int {
  proved require config.are_distinct(links)
  claim before fetcher.follow(at, link, _) { 0 <= at < links.size and identical(link, links[at]) }
  claim before Collector.new(loggers, _, _) { loggers == links.map(link => link.logger) }

  margins = Margins { before: options.before, after: options.after }
  with State = Collector.new(links.map(link => link.logger), margins, options.patience) {
    watch_and_stop(links, edit saver, options)
  }
}

fn watch_and_stop(links: [Link], edit saver: Saver, options: Options) -> Int {
  // The open events are closed at the stop, and no reply is taken in after that.
  claim State.close_all returned _
  claim before State.receive(_, _, _) { State.close_all never called }

  // Each event that's closed is stored, or else is reported as not saved.
  claim after State.close_finished(_) returned closed { are_stored_or_reported(closed) }
  claim after State.close_all() returned closed { are_stored_or_reported(closed) }

  saver.begin_survey()
  (waiting, _, _) = tasks.all(
    () => saver.run(options.poll),
    () => tasks.each_index(links.size, at => fetcher.follow(at, links[at], options)),
    () => grace.start_at_cancel(options.grace),
  )

  stop.finish(edit saver, waiting)
}

spec fn are_stored_or_reported(events: [Event]) -> Bool {
  any losses.print(_, lost, _) returned _ { are_stored_or_in(events, lost) }
}

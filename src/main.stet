// strain-collector LOGGERS EVENTS [OPTION]...
//
// Watches the loggers that the file LOGGERS lists, and saves each event in the folder EVENTS.

// A panic would lose the open events without a report.
must only panic explicitly

import cli
import client
import io
import sockets
import tls
import ./config { Link, Options }
import ./log { DroppingLog }
import ./printer
import ./saver { Saver }
import ./worker

fn work_in_folder(links: [Link], options: Options) -> u8 {
  proved require config.are_distinct(links)

  folder = options.events.path()
  io.make_folders(folder)

  // Two workers could each replace a file that the other had just read.
  _lock = io.lock("{folder}/", 0s) catch io.Error { reason: :busy, .. } {
    return io.report(1, "strain-collector: another worker is using {folder.display()}")
  }

  var saver = Saver.open(folder)

  // The worker keeps to `--grace` itself, since being killed would lose the open events without a
  // report. A second Ctrl-C still ends the program at once.
  (code, _) = sockets.until_signal([:int, :term, :hup], forever, () => printer.run(() => {
    Log.line("watching {links.size} loggers")

    // The worker logs each outage once, so the client needn't log every try.
    with Tls = tls.Off {}, Http = client.new_pool(quiet: true) {
      exit_code(worker.run(links, edit saver, options))
    }
  }))

  code
}

fn exit_code(lost: Int) -> u8 {
  if lost == 0 {
    0
  } else {
    io.report(1, "strain-collector: couldn't save {lost} of the events")
  }
}

fn main() -> u8 {
  options = cli.read<Options>("strain-collector") catch e { return cli.report(e) }
  links = config.read_links(options.timeout) catch e {
    return io.report(2, "strain-collector: {e}")
  }

  with Log = DroppingLog.new() {
    work_in_folder(links, options) catch e { io.report(1, "strain-collector: {e}") }
  }
}

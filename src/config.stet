// The command line, and the file that lists the loggers.
import cli
import error
import json { Json }
import settings
import system
import web
import ./event { Logger, Name }
import ./timeline { Margin, Period }

// Watches a bridge's strain loggers, and saves an event whenever a gauge trips.
pub data Options {
  loggers: cli.File,     // the JSON file that lists the loggers
  events: cli.File,      // the folder to save events in
  before: Margin = 5s,   // how much to save from before a trigger
  after: Margin = 10s,   // how much to save from after a trigger
  poll: Wait = 250ms,    // how often to ask a logger for news
  timeout: Wait = 2s,    // how long a request may take before it's tried again
  patience: Wait = 30s,  // how long an event waits for a silent logger
  batch: Batch = 1000,   // the most samples to ask for at once
  grace: Wait?,          // how long a stop may take, leaving unwritten fills for the next start
}

pub Options is cli.Cli { loggers as "LOGGERS", events as "EVENTS" }

pub type Wait = Duration where it > 0s, "has to be more than 0s"

// The upper limit keeps a reply below the HTTP client's limit on a body.
pub type Batch = Int where 1 <= it <= 100_000

// A logger, and the way to reach it.
pub data Link { logger: Logger, client: web.Client }

data LoggerFile is Json { loggers: List<Entry> }
data Entry { name: Name, url: system.Setting, period_us: Period }

pub spec fn are_distinct(links: [Link]) -> Bool {
  every i in 0..links.size {
    every j in 0..i { links[j].logger.name != links[i].logger.name }
  }
}

pub fn read_links(timeout: Duration) -> List<Link> {
  claim if succeeds { are_distinct(result) }

  file = settings.load(() => settings.read_json<LoggerFile>(cli.given<Options>().loggers.path()))
  if file.loggers.is_empty() { fail error.other("no loggers are listed") }

  var links = List<Link>()
  for Entry { name, url, period_us } in file.loggers {
    if links.any(link => link.logger.name == name) { fail error.other("{name} is listed twice") }
    address = settings.parse_url(url) else fail error.other("{name} has no valid URL")
    if not url.starts_with("http://") { fail error.other("the URL of {name} has to be plain http") }
    client = web.Client { site: web.site(address), timeout }
    links.push(Link { logger: Logger { name, period: period_us }, client })
  }

  links
}

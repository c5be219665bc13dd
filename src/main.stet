// unchanged RELEASES LOG
//
// Surveys a site's releases, and prints what it found. It writes nothing else.
import cli
import io
import system
import ./analysis
import ./deployments
import ./json_report
import ./listing { Gap }
import ./record { Entry }
import ./report
import ./request { Refusal, Request }
import ./script
import ./survey
import ./time_text { WrittenTime }
import ./walk { Scope }

// The survey changes no file, and has no other program do so.
claim never uses files except [files.read]
claim never uses programs

// An incomplete survey gives no script and no record.
claim before record.text(_) {
  last survey.gather returned surveyed and surveyed.gaps.is_empty()
}

claim before script.write(_, _) {
  last survey.gather returned surveyed and surveyed.gaps.is_empty()
}

// Finds files whose size and time would make a browser keep the wrong version, or download the
// same one again, and proposes times that fix both. Exits with 0 if it printed a record or nothing
// needs to change, 1 if something does, 2 if it couldn't run, and 3 if the survey is incomplete.
data Options {
  releases: cli.File,  // the folder that has a folder for each release
  log: cli.FileOrDash,  // the deployments, oldest first, with a release's name on each line
  new: Text?,  // the release that's about to go live, which is surveyed even if it's a link
  root: Text?,  // the folder inside each release that the server serves, such as public
  skip: List<Text>,  // leave out an address and all that's below it, such as /uploads
  ignore: List<Text>,  // folders in RELEASES that aren't releases, such as shared or 'tmp.*'
  retire: List<WrittenTime>,  // let no file keep this time, such as one the build gives to all
  record: cli.File?,  // what was served before, as --format record printed it
  forget: WrittenTime?,  // drop the entries of --record that were seen before this time
  now: Moment?,  // count new times back from this one and date a record by it, not by the clock
  format: Format = :report,  // a script sets the proposed times, and a record says what was served
  all: Bool,  // list every entry in the report, and not just the first ten of each kind
}
  where @skip.all(address => not address.trim_chars("/").is_empty()),
    "--skip would leave out the whole site",
    not (@root is some(folder) and folder.split('/').has("..")),
    "--root has to be inside each release, so it can't have .. in it",
    @forget is none or @record is not none, "--forget needs --record"

Options is cli.Cli {
  releases as "RELEASES",
  log as "LOG",
  new as "--new NAME",
  root as "--root FOLDER",
  skip as "--skip ADDRESS",
  ignore as "--ignore NAME",
  retire as "--retire TIME",
  record as "--record FILE",
  forget as "--forget TIME",
  now as "--now TIME",
  format as "--format"
}

type Format = report | json | script | record

table Status | exit_code: u8 {
  clean      | 0
  recorded   | 0
  findings   | 1
  failed     | 2
  incomplete | 3
}

fn read_record(options: Options) -> List<Entry> {
  // Just the entries that were seen before --forget are dropped.
  claim if succeeds and options.record is not none {
    last record.parse returned parsed and every entry: Entry {
      result.has(entry)
        == (parsed.has(entry) and not (options.forget is some(time) and entry.seen < time.seconds))
    }
  }

  file = options.record else return []
  record.forget(record.parse(io.reader(file.path()).read_all()), options.forget?.seconds)
}

fn run(options: Options) -> Status {
  // An incomplete survey never passes for a complete one, nor a site with findings for a clean one.
  claim if succeeds {
    last survey.gather returned seen and (result == :incomplete) == (seen.gaps.size > 0)
  }

  claim if succeeds { (result == :recorded) == (options.format == :record) }
  claim if succeeds and result != :incomplete and result != :recorded {
    last analysis.analyze returned found
      and result == if found.is_clean() { Status.clean } else { Status.findings }
  }

  // The verdict is about the whole survey, and the script is given all of the changes.
  claim before analysis.analyze(given, _, _) { last survey.gather returned seen and given == seen }
  claim before script.write(changes, given) {
    last analysis.analyze(seen, _, _) returned found and changes == found.changes and given == seen
  }

  // No verdict is given on a survey that left out the new release.
  claim if succeeds and options.new is some(name) {
    last survey.gather returned seen and seen.releases.has(name)
  }

  // The survey is given the whole log, and just what --ignore said.
  claim before survey.gather(asked: given) {
    last deployments.parse returned log and given.log == log and given.ignored == options.ignore
  }

  // The survey is given all of the old record, and a new one loses nothing of either.
  claim before survey.gather(remembered: given) {
    last read_record returned entries and given == entries
  }

  claim before record.text(renewed) {
    last read_record returned entries
      and record.keeps(renewed, entries)
      and last survey.Survey.entries returned added
      and record.keeps(renewed, added)
  }

  asked = Request {
    log: deployments.parse(io.reader_or_stdin(options.log.path()).read_all()),
    new: options.new,
    ignored: options.ignore,
    scope: Scope { root: options.root, skipped: options.skip },
    is_for_record: options.format == :record,
  }

  remembered = read_record(options)
  surveyed = survey.gather(options.releases.path(), asked, remembered)

  // A file that wasn't seen would be missing from a record, and may collide with a script's time.
  if options.format is :script | :record and surveyed.gaps.first() is some(gap) { fail gap }

  now = (options.now else Clock.now()).seconds()
  analyzed = analysis.analyze(surveyed, now, options.retire.map(time => time.seconds))
  has_record = options.record is not none
  output = match options.format {
    :report => report.text(surveyed, analyzed, has_record, options.all).into_bytes()
    :json => json_report.text(surveyed, analyzed, has_record).into_bytes()
    :script => script.write(analyzed.changes, surveyed)
    :record => record.text(record.merge(remembered + surveyed.entries(now))).into_bytes()
  }

  io.with_stdout(print => print(output))
  if not surveyed.gaps.is_empty() { return :incomplete }
  if asked.is_for_record { return :recorded }
  if analyzed.is_clean() { :clean } else { :findings }
}

fn complain(status: Status, message: Str) -> u8 {
  io.report(status.exit_code, "unchanged: {system.unquoted_line(message)}")
}

// `cli.read` keeps just the last value of a repeated option, unless it refuses every repeat.
fn is_repeated(option: Str) -> Bool {
  words = Env.args()
  end = words.find_where(word => word == "--") else words.size
  words[..end].count(word => word.cut('=').0 == option) > 1
}

fn main() -> u8 {
  options = cli.read<Options>("unchanged") catch e { return cli.report(e) }
  for option in ["--record", "--new"] {
    if is_repeated(option) { return complain(:failed, "{option} can be given only once") }
  }

  status = run(options) catch e {
    return match e {
      io.Error(failure) => complain(:failed, "{failure}")
      Refusal(refusal) => complain(:failed, refusal.reason(options.releases.text()))
      record.Damage(damage) => {
        file = options.record else panic("only --record reads a record")
        complain(:failed, "can't use the record {file.text()}: {damage.reason()}")
      }
      Gap(gap) => complain(
        :incomplete,
        "no {options.format.name}, as the survey is incomplete: {gap.path}: {gap.reason}",
      )
    }
  }

  status.exit_code
}

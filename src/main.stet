// piles DIR COMMAND
//
// The command that a driver uses on the replica in DIR.
import cli
import io
import system
import ./changes { Change, Refusal, Resolution }
import ./entered { EnteredVolume, NewLoad, NewPile, NewValues }
import ./fleet { Fleet, InvalidFleet, MachineName }
import ./listing { Listing }
import ./names
import ./piles { Line, TrimmedLine }
import ./replica { Mismatch, Replica }
import ./report
import ./storage { Unusable }
import ./versions { Branch, branch_label, branches }
import ./warnings { Warning, sync_warnings }

// Keeps one machine's replica of the fleet's log piles, in the directory DIR.
data Options { directory: cli.File, command: Command }

type Command =
  | init(machine: MachineName, Init)  // make an empty replica for this machine
  | add(pile: TrimmedLine, NewPile)  // record a new pile
  | update(pile: Line, NewValues)  // change some of a pile's fields
  | rename(pile: Line, new_name: TrimmedLine)  // give a pile another name
  | stack(pile: Line, NewLoad)  // record a load that was stacked on a pile
  | haul(pile: Line, NewLoad)  // record a load that was hauled from a pile
  | delete(pile: Line)  // delete a pile
  | list  // print the piles
  | show(pile: Line)  // print a pile's versions, with their vectors and loads
  | sync(other_dir: cli.File)  // exchange changes with another machine's replica
  | conflicts  // print the piles that have a conflict
  | resolve(pile: Line, Choice)  // settle a conflict
  | status  // print what each machine is known to have seen

data Init {
  fleet: Text,  // every machine's name, with commas between them
}

data Choice {
  keep: Text,              // the version to keep, such as crane:7 or fwd:2,truck:1
  drop: List<Text>,        // a version to discard. Give one for each of the others
  location: TrimmedLine?,  // in place of the kept version's
  species: TrimmedLine?,   // in place of the kept version's
  volume: EnteredVolume?,  // in place of the kept version's
}

Options is cli.Cli { directory as "DIR", command as "COMMAND" }
Command is cli.Cli { update as "edit" }
Init is cli.Cli { fleet as "--fleet NAMES" }

Choice is cli.Cli {
  keep as "--keep VERSION", drop as "--drop VERSION", volume as "--volume N"
}

fn Choice.values(self) -> NewValues {
  NewValues { location: @location, species: @species, volume: @volume }
}

// A command line that's well formed, but makes no sense.
data Misuse { message: Text }

data Refused { pile: Text, refusal: Refusal }

// Nothing else writes a file, so the claims on the last three cover every save.
claim never uses files except [
  files.read,
  storage.open,
  storage.create,
  storage.update,
  storage.sync,
]

// A file is only replaced after it has been read from the same open directory, by the same
// machine's replica, and one that has seen every edit that it had. That holds at each save, and so
// wherever a command is cut off.
claim before storage.save(directory, replica) {
  any storage.load(from) returned loaded {
    identical(from, directory)
      and replica.fleet == loaded.fleet
      and replica.machine == loaded.machine
      and replica.seen().covers(loaded.seen())
  }
}

spec fn Command.changes_pile(self) -> Bool {
  self is :add(_, _)
    | :update(_, _)
    | :rename(_, _)
    | :stack(_, _)
    | :haul(_, _)
    | :delete(_)
    | :resolve(_, _)
}

// The command asks for this change to the pile `name`.
spec fn Command.means(self, name: Str, change: Change, replica: Replica) -> Bool {
  match self {
    :add(pile, values) => pile == name and change is :add(added) and values.means(added)
    :update(pile, values) => pile == name and change is :update(patch) and values.means(patch)
    :rename(pile, new_name) => pile == name and change is :rename(wanted) and wanted == new_name
    :stack(pile, load) => pile == name and change is :load(:stacked(size)) and load.means(size)
    :haul(pile, load) => pile == name and change is :load(:hauled(size)) and load.means(size)
    :delete(pile) => pile == name and change is :delete
    :resolve(pile, choice) =>
      pile == name and change is :resolve(chosen) and choice.means(chosen, replica)
    else => false
  }
}

spec fn Choice.means(self, chosen: Resolution, replica: Replica) -> Bool {
  NewValues { location: @location, species: @species, volume: @volume }.means(chosen.patch)
    and branch_label(chosen.kept, replica.fleet) == @keep
    and every branch in chosen.dropped { @drop.has(branch_label(branch, replica.fleet)) }
}

spec fn was_opened(path: Path, directory: io.Folder) -> Bool {
  any storage.open(opened) returned folder { opened == path and identical(folder, directory) }
}

spec fn was_loaded(path: Path, replica: Replica) -> Bool {
  any storage.load(from) returned loaded { was_opened(path, from) and identical(loaded, replica) }
}

spec fn was_just_loaded(path: Path, replica: Replica) -> Bool {
  last storage.load(from) returned loaded and was_opened(path, from) and identical(loaded, replica)
}

spec fn was_just_saved(path: Path, replica: Replica) -> Bool {
  last storage.save(to, saved) returned _ and was_opened(path, to) and identical(saved, replica)
}

// Carries out the command, and returns what to print.
fn run(directory: Path, command: Command) -> Text {
  // A change is made once, as the command gave it, to the replica that was read from the directory.
  claim names.apply.calls.size <= 1
  claim before names.apply(replica, name, change) {
    command.means(name, change, replica) and was_just_loaded(directory, replica)
  }

  // It's confirmed only once the changed replica has been saved there.
  claim if succeeds and command.changes_pile() {
    any names.apply(changed, _, _) returned _ { was_just_saved(directory, changed) }
  }

  claim if succeeds and command is :sync(other) {
    any storage.sync(here, there) returned _ {
      was_opened(directory, here) and was_opened(other.path(), there)
    }
  }

  // A sync saves nothing until it has printed the warnings for the two replicas that it read.
  claim before storage.save(_, _) {
    if command is :sync(other) {
      any sync_warnings(ours, theirs) returned warnings {
        was_loaded(directory, ours)
          and was_loaded(other.path(), theirs)
          and any print_warnings(printed) returned _ { printed == warnings }
      }
    }
  }

  claim if succeeds and command is :init(name, _) {
    any storage.create(to, made) returned _ {
      to == directory and made.machine_name() == name and made.piles.is_empty()
    }
  }

  match command {
    :init(machine, options) => init(directory, machine, options)
    :add(name, values) => change_pile(directory, name, _ => :add(values.pile()))
    :update(name, values) => {
      patch = values.patch()
      if patch.is_empty() {
        fail Misuse { message: "give --location, --species or --volume" }
      }

      change_pile(directory, name, _ => :update(patch))
    }
    :rename(name, new_name) => change_pile(directory, name, _ => :rename(new_name))
    :stack(name, load) => change_pile(directory, name, _ => :load(:stacked(load.size())))
    :haul(name, load) => change_pile(directory, name, _ => :load(:hauled(load.size())))
    :delete(name) => change_pile(directory, name, _ => :delete)
    :list => report.pile_list(read_replica(directory))
    :show(name) => {
      replica = read_replica(directory)
      piles = Listing(replica).shown(name)
      if piles.is_empty() { fail Refused { pile: name, refusal: :missing } }
      report.pile_details(replica, piles)
    }
    :sync(other) => {
      (ours, theirs) =
        storage.sync(storage.open(directory), storage.open(other.path()), print_warnings)
      report.sync_summary(ours, theirs)
    }
    :conflicts => report.conflict_list(read_replica(directory))
    :resolve(name, choice) => {
      change_pile(directory, name, replica => :resolve(resolution(replica, name, choice)))
    }
    :status => report.status(read_replica(directory))
  }
}

fn init(directory: Path, name: MachineName, options: Init) -> Text {
  fleet = Fleet.parse(options.fleet) catch e { fail Misuse { message: "--fleet: {e.message}" } }
  machine = fleet.names.find(name) else fail Misuse { message: "--fleet has to include {name}" }
  storage.create(directory, Replica.new(fleet, machine))
  "made a replica for {name}\n"
}

fn read_replica(directory: Path) -> Replica { storage.load(storage.open(directory)) }

// Returns what to print, once the change is saved.
fn change_pile(directory: Path, name: Line, choose: fn(Replica) -> Change fails Refused) -> Text {
  var confirmation = ""
  storage.update(storage.open(directory), (edit replica) => {
    change = choose(replica)
    key = names.apply(edit replica, name, change) catch refusal {
      pile = if change is :rename(new_name) and refusal is :exists { new_name } else { name }
      fail Refused { pile, refusal }
    }

    confirmation = report.confirmation(name, change, key, replica.versions_of(key))
  })

  confirmation
}

fn resolution(replica: Replica, name: Str, choice: Choice) -> Resolution {
  claim if succeeds { choice.means(result, replica) }

  shown = Listing(replica).shown(name).flat_map(pile => branches(pile.held))
  var dropped = List<Branch>()
  for label in choice.drop {
    dropped.push(labeled_branch(shown, replica.fleet, name, label))
  }

  Resolution {
    kept: labeled_branch(shown, replica.fleet, name, choice.keep),
    dropped,
    patch: choice.values().patch(),
  }
}

fn labeled_branch(shown: [Branch], fleet: Fleet, name: Str, label: Str) -> Branch {
  shown.first_where(branch => branch_label(branch, fleet) == label)
    else fail Refused { pile: name, refusal: :unknown_version }
}

// This doesn't use the log, as `report_error` does, since that would cut a long name short.
fn print_warnings(warnings: [Warning]) {
  for warning in warnings {
    io.print_error("piles: warning: {report.warning_text(warning)}")
  }
}

const exit_refused: u8 = 1
const exit_misuse: u8 = 2
const exit_file_failure: u8 = 3

fn report_error(exit_code: u8, message: Str) -> u8 {
  io.report(exit_code, "piles: {system.unquoted_line(message)}")
}

fn main() -> u8 {
  claim if result == 0 { run never failed }

  options = cli.read<Options>("piles") catch e { return cli.report(e) }
  output = run(options.directory.path(), options.command) catch e {
    return match e {
      Refused(refused) => report_error(exit_refused, "{refused.pile}: {refused.refusal.message}")
      Mismatch(mismatch) => report_error(exit_refused, "can't sync: {report.reason(mismatch)}")
      Misuse(misuse) => report_error(exit_misuse, misuse.message)
      Unusable(it) => report_error(exit_file_failure, "{it.directory}: {it.problem.message}")
      io.Error(error) => report_error(exit_file_failure, error.unquoted())
    }
  }

  io.with_stdout(print => print(output)) catch e {
    return report_error(exit_file_failure, "the command finished, but its output was lost: {e}")
  }

  0
}

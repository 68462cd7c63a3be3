// Parses a line into a command.
import ./conditions { Amount, Leak, Percent, Setting, Superheat, SupplyPressure }
import ./cycles { AbortKind }
import ./gauges { Celsius, Kpa }
import ./loads { Kilograms, Label, Load, LoadKind }
import ./programs { Program }
import ./refusal { Refusal }
import ./sterilizer { Door }

// The other clients wait while the clock is advanced, so one command moves it by a day at most.
pub type Seconds = Int where 0 <= it <= 86_400

pub type Command =
  | status
  | open(Door)
  | close(Door)
  | load(Load)
  | unload
  | start(Program)
  | abort(AbortKind)
  | record(cycle: Int)
  | recall(cycle: Int)
  | set(Setting)
  | advance(Seconds)

pub fn parse(line: [u8]) -> Command {
  text = line.utf8_lossy()
  words = text.words().list()
  verb = words.first() else fail Refusal.unknown_command
  command = parse_command(verb, words[1..]) else fail Refusal.bad_argument
  if line.utf8() is none { fail Refusal.bad_argument }  // A label mustn't be recorded garbled.
  command
}

// Returns none if the verb is known but its arguments are wrong.
fn parse_command(verb: Str, arguments: [Str]) -> Command? {
  match verb {
    "STATUS" => without_arguments(:status, arguments)
    "OPEN" => :open(try Door.from_name(try only(arguments)))
    "CLOSE" => :close(try Door.from_name(try only(arguments)))
    "LOAD" => :load(try parse_load(arguments))
    "UNLOAD" => without_arguments(:unload, arguments)
    "START" => :start(try Program.from_name(try only(arguments)))
    "ABORT" => :abort(try parse_abort(arguments))
    "RECORD" => :record(try parse_whole_number(arguments))
    "RECALL" => :recall(try parse_whole_number(arguments))
    "SET" => :set(try parse_setting(arguments))
    "ADVANCE" => :advance(try Seconds.of(try parse_whole_number(arguments)))
    else => fail Refusal.unknown_command
  }
}

fn without_arguments(take command: Command, arguments: [Str]) -> Command? {
  if arguments.is_empty() { command } else { none }
}

fn only(arguments: [Str]) -> Str? {
  [argument] = arguments else return none
  argument
}

fn parse_whole_number(arguments: [Str]) -> Int? { (try only(arguments)).parse_digits(10) }

fn parse_load(arguments: [Str]) -> Load? {
  [label, kind, kg] = arguments else return none
  load = Load {
    label: try Label.of(label),
    kind: try LoadKind.from_name(kind),
    kg: try Kilograms.of(try kg.parse_digits(10)),
  }

  if load.kind is :test_pack and load.kg != loads.test_pack_kg { none } else { load }
}

fn parse_abort(arguments: [Str]) -> AbortKind? {
  match arguments {
    [] => :plain
    ["now"] => :now
    else => none
  }
}

fn parse_setting(arguments: [Str]) -> Setting? {
  match arguments {
    ["leak", value] => :leak(try Leak.of(try Amount.read(value)))
    ["steam_pressure", value] => :steam_pressure(try SupplyPressure.of(try Kpa.read(value)))
    ["steam_air", value] => :steam_air(try Percent.of(try Amount.read(value)))
    ["superheat", value] => :superheat(try Superheat.of(try Celsius.read(value)))
    else => none
  }
}

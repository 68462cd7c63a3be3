// Parses a line into a command.
import ./loads { Kilograms, Label, Load, LoadKind }
import ./refusal { Refusal }
import ./sterilizer { Door }

pub type Command = status | open(Door) | close(Door) | load(Load) | unload

pub fn parse(line: [u8]) -> Command {
  words = (line.utf8() else fail Refusal.unknown_command).words().list()
  verb = words.first() else fail Refusal.unknown_command
  arguments = words[1..]
  command: Command? = match verb {
    "STATUS" => if arguments.is_empty() { :status } else { none }
    "OPEN" => parse_door(arguments).map(door => Command.open(door))
    "CLOSE" => parse_door(arguments).map(door => Command.close(door))
    "LOAD" => parse_load(arguments).map(load => Command.load(load))
    "UNLOAD" => if arguments.is_empty() { :unload } else { none }
    else => fail Refusal.unknown_command
  }

  command else fail Refusal.bad_argument
}

fn parse_door(arguments: [Str]) -> Door? {
  [name] = arguments else return none
  Door.from_name(name)
}

fn parse_load(arguments: [Str]) -> Load? {
  [label, kind, kg] = arguments else return none
  Load {
    label: try Label.of(label),
    kind: try LoadKind.from_name(kind),
    kg: try Kilograms.of(try kg.parse_digits(10)),
  }
}

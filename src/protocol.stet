// Parses a line into a command.
import ./refusal { Refusal }
import ./sterilizer { Door }

pub type Command = status | open(Door) | close(Door)

pub fn parse(line: [u8]) -> Command {
  words = (line.utf8() else fail Refusal.unknown_command).words().list()
  verb = words.first() else fail Refusal.unknown_command
  arguments = words[1..]
  command: Command? = match verb {
    "STATUS" => if arguments.is_empty() { :status } else { none }
    "OPEN" => parse_door(arguments).map(door => Command.open(door))
    "CLOSE" => parse_door(arguments).map(door => Command.close(door))
    else => fail Refusal.unknown_command
  }

  command else fail Refusal.bad_argument
}

fn parse_door(arguments: [Str]) -> Door? {
  [name] = arguments else return none
  Door.from_name(name)
}

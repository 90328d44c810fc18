// Runs one load that has many mixes, for test/memory.sh. Memory is a program's peak, so each load
// needs a run of its own.
import ./measure { Report }
import ./pools
import ./scenes

fn run(load: Str, numbers: [Size]) -> Report? {
  match (load, numbers) {
    ("walk", [steps, changing, size, kept]) => pools.walk(steps, changing, size, kept)
    ("lone-tags", [count]) => pools.name_lone_tags(count)
    ("drawn-walk", [seed]) => pools.drawn_walk(seed)
    ("lone-objects", [first, gap]) => scenes.lone_objects(first, gap)
    ("drawn-scenes", [seed]) => scenes.drawn_scenes(seed)
    ("emptied-mixes", [count]) => scenes.emptied_mixes(count)
    ("crowd", [count]) => scenes.move_crowd(scenes.Crowd { count })
    ("drawn-crowd", [seed]) => scenes.drawn_crowd(seed)
    else => none
  }
}

fn run_arguments() -> Report? {
  arguments = Env.args()
  load = try (try arguments.first()).utf8()
  var numbers = List<Size>()
  for argument in arguments[1..] { numbers.push(try Size.of(try argument.to_int())) }
  run(load, numbers)
}

fn main() -> u8 {
  report = run_arguments() else {
    Log.line("usage: memory LOAD NUMBERS, as in test/memory.sh")
    return 2
  }

  Console.print("{report.taken} {report.allowed} {report.answer}")
  0
}

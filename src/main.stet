// The command line. This is the only module that reads or writes anything.
import cli
import io
import system
import ./calendar { Day }
import ./empire { CharacterId, Empire, TownId }
import ./map/atlas
import ./reader
import ./reports/beliefs
import ./reports/diary
import ./reports/follow
import ./reports/garbles
import ./reports/news
import ./reports/scenes
import ./statement { name_key, single_spaced }

// Carries an empire's decrees by courier, and shows who has heard what.
data Options {
  about: Text?,    // only this decree, with all its corrections
  seed: Seed?,     // garble by this seed, and not the file's
  out: cli.File?,  // save to a file, and don't print
  command: Command,
}

type Command =
  | map(file: cli.File, MapOptions)  // draw an animated SVG map, colored by belief
  | diary(file: cli.File, town: Text)  // list the letters that reach a town
  | beliefs(file: cli.File, day: Day)  // say what each town believes at the end of a day
  | news(file: cli.File)  // say who hears a decree first, last, too late or never
  | garbles(file: cli.File)  // trace each garbled clause to its town and day
  | follow(file: cli.File, character: Text)  // say where a character goes, and what she learns
  | scenes(file: cli.File)  // check who is in each scene, and what they know

data MapOptions {
  day: Day?,          // draw a still picture of this day
  seconds: Seconds?,  // how long the animation takes
} where day is none or seconds is none, "a still picture has no --seconds"

type Seconds = Int where it >= 1
type Seed = Int where it >= 0

Options is cli.Cli {
  about as "--about DECREE", out as "-o --out", command as "COMMAND"
}

MapOptions is cli.Cli

// The ways that a run can fail. Each one holds the message for the user.
type Failure = bad_empire(Text) | bad_request(Text) | write_failed(Text)

fn run(options: Options) {
  output = match options.command {
    :map(file, map) => {
      timing: atlas.Timing = if map.day is some(day) { :still(day) } else { :animated(map.seconds) }
      atlas.draw(load(file, options), timing)
    }
    :diary(file, town) => {
      empire = load(file, options)
      diary.write(empire, find_town(empire, town))
    }
    :beliefs(file, day) => beliefs.write(load(file, options), day)
    :news(file) => news.write(load(file, options))
    :garbles(file) => garbles.write(load(file, options))
    :follow(file, character) => {
      empire = load(file, options)
      follow.write(empire, find_character(empire, character))
    }
    :scenes(file) => scenes.write(load(file, options))
  }

  io.save_or_print(options.out?.path(), add => add(output)) catch e {
    fail Failure.write_failed("couldn't write the output: {e}")
  }
}

fn load(file: cli.File, options: Options) -> Empire {
  bytes = io.read(file.path()) catch e { fail Failure.bad_request("{e}") }
  if options.out is some(out) {
    is_same = io.is_same_file(file.path(), out.path()) catch e { fail Failure.write_failed("{e}") }
    if is_same {
      fail Failure.bad_request("--out would overwrite the empire's own file")
    }
  }

  var empire = reader.read(statement.decode(bytes)) catch mistake {
    fail Failure.bad_empire("{file.text()}, line {mistake.line}: {mistake.message}")
  }

  if options.seed is some(seed) { empire.seed = seed }
  if options.about is some(name) {
    empire.matters.retain(matter => matter.decrees.any(decree => is_same_name(decree.name, name)))
    if empire.matters.is_empty() {
      fail Failure.bad_request("there's no decree named \"{name}\"")
    }
  }

  empire
}

fn find_town(empire: Empire, name: Str) -> TownId {
  at = empire.towns.find_where(town => is_same_name(town.name, name))
    else fail Failure.bad_request("there's no town named \"{name}\"")
  TownId(at)
}

fn find_character(empire: Empire, name: Str) -> CharacterId {
  at = empire.characters.find_where(character => is_same_name(character.name, name))
    else fail Failure.bad_request("there's no character named \"{name}\"")
  CharacterId(at)
}

fn is_same_name(a: Str, b: Str) -> Bool { name_key(single_spaced(a)) == name_key(single_spaced(b)) }

// Prints the message on standard error, with any control characters escaped, and returns the code.
fn report_error(exit_code: u8, message: Str) -> u8 {
  io.report(exit_code, "orders: {system.unquoted_line(message)}")
}

fn main() -> u8 {
  options = cli.read<Options>("orders") catch e { return cli.report(e) }
  run(options) catch failure {
    return match failure {
      :bad_empire(message) => report_error(1, message)
      :bad_request(message) => report_error(2, message)
      :write_failed(message) => report_error(3, message)
    }
  }

  0
}

// The command line. This is the only module that reads or prints anything.
import cli
import io
import printf
import system
import ./collisions
import ./meaning { Reading, is_ambiguous, is_reading }
import ./phrases { Phrase, are_in_order }
import ./problem { BadLine }
import ./report
import ./words { Word }

// The types are parameters because `request_words` needs the same commands as plain text.
type Command<FileName, Words> =
  | check(file: FileName)                // print a shortest sentence for each collision
  | match(file: FileName, words: Words)  // explain a request, or each line of standard input

// Reads a file of voice phrases, and finds the sentences that mean two things.
data Options { command: Command<cli.File, cli.Rest> }
Options is cli.Cli { command as "COMMAND" }

data TextOptions { command: Command<Text, List<Text>> }
TextOptions is cli.Cli { command as "COMMAND" }

// After several requests, the exit code is the highest of theirs.
table Status | exit_code: u8 {
  clear      | 0
  ambiguous  | 1
  bad_input  | 2
  unknown    | 3
}

type BadInput { message: Text }

fn load(file: cli.File) -> List<Phrase> {
  phrases.parse(io.read_text(file.path())) catch BadLine(bad) {
    fail BadInput { message: "{file.text()}:{bad.line}: {bad.problem.message()}" }
  }
}

fn print(lines: [Text]) {
  for line in lines { Console.print(printf.replace_control_chars(line)) }
}

fn check(book: [Phrase]) -> u8 {
  proved require are_in_order(book)

  // A file passes the check just when no request at all would be ambiguous.
  claim result == if any request: List<Word> { is_ambiguous(book, request) } { 1 } else { 0 }

  found = collisions.find(book)
  for collision in found { print(report.of_collision(collision) + [""]) }
  ambiguous = found.count(collision => collision.settled_by is none)
  print([report.summary(book.size, ambiguous, found.size - ambiguous)])
  if ambiguous > 0 { Status.ambiguous.exit_code } else { Status.clear.exit_code }
}

fn match_request(book: [Phrase], text: Str) -> u8 {
  // A script can tell from the exit code whether the request is safe to act on.
  claim if words.split(text) returns said {
    is_known = any reading: Reading { is_reading(book, said, reading) }
    result == if is_ambiguous(book, said) { 1 } else if is_known { 0 } else { 3 }
  }

  request = words.split(text)
  verdict = meaning.interpret(book, request)
  print(report.of_request(request, verdict))
  match verdict {
    :understood(_, _) => Status.clear.exit_code
    :ambiguous(_, _) => Status.ambiguous.exit_code
    :unknown => Status.unknown.exit_code
  }
}

// Only a failure to read can end the run, and nothing that a line holds.
fn match_typed_requests(book: [Phrase]) -> u8 fails io.Error {
  // The exit code is the highest of the requests' codes.
  claim if succeeds {
    every match_request(_, _) returned code { code <= result }
      and (result == 0 or any match_request(_, _) returned code { code == result })
  }

  var exit_code = Status.clear.exit_code
  io.each_stdin_line(system.no_limit, line => {
    // Bad bytes are escaped as an argument's are. `utf8_lossy` would give other words.
    typed = line.utf8() else system.decode_file_name(line)
    text = words.without_invisible(typed)
    if not text.is_blank() { exit_code = max(exit_code, match_request(book, text)) }
  })

  exit_code
}

// An invisible character inside "-5" would make it an option. So `Options` takes all that follows
// the file as it was typed, and any option there is looked for here, once those are gone.
fn request_words(rest: cli.Rest) -> List<Text> {
  visible = rest.texts().map(arg => words.without_invisible(arg))

  // The earlier arguments are kept, since a `--` among them makes all the rest words.
  args: List<Text> = Env.args().map(arg => "{arg}")
  line = args[..args.size - visible.size] + visible
  options = cli.parse<TextOptions>("phrases", line.map(arg => arg[..]))
  :match(_, request) = options.command else panic("the command is still match")
  request
}

fn run(options: Options) -> u8 {
  match options.command {
    :check(file) => check(load(file))
    :match(file, rest) => {
      request = request_words(rest) catch e { return cli.report(e) }
      if request.is_empty() { return match_typed_requests(load(file)) }
      match_request(load(file), request.join(" "))
    }
  }
}

fn main() -> u8 {
  options = cli.read<Options>("phrases") catch e { return cli.report(e) }
  run(options) catch e {
    message = match e {
      BadInput(bad) => bad.message
      io.Error(error) => "{error.unquoted()}"
    }

    io.report(Status.bad_input.exit_code, "phrases: {system.unquoted_line(message)}")
  }
}

// other-pocket [LIST] [--seed N] [--motto TEXT] [--inventory] [--signed TEXT] [--out FILE]
import cli
import io
import system
import ./inventory
import ./sampler { Inscription }
import ./shopping
import ./wording { Passage }

// No file is written but the sampler, and that never takes the place of an ordinary file unless it
// was empty or began with "<svg".
claim never uses files except [files.read, io.save_or_print]
claim before io.save_or_print(_, _) { not io.save_or_print called }

claim before io.save_or_print(out, _) {
  if out is some(path) {
    (any io.stat(seen) returned found { seen == path and found?.kind is not some(:file) })
      or every contents: List<u8> {
        if io.holds(path.display(), contents) {
          contents.is_empty() or contents.starts_with("<svg")
        }
      }
  }
}

// Stitches a shopping list into an animated SVG sampler.
data Options {
  list: cli.FileOrDash?,  // the shopping list, or standard input if there's none
  seed: Int = 1,          // choose another order of manoeuvres
  motto: cli.AnyText?,    // stitch this in place of the chosen motto, with | between its lines
  inventory: Bool,        // stitch the list under the motto
  signed: cli.AnyText?,   // stitch this last of all, in smaller crosses
  out: cli.FileOrDash?,   // save the sampler here instead of printing it
}

Options is cli.Cli {
  list as "LIST",
  seed as "-s --seed N",
  motto as "--motto TEXT",
  signed as "--signed TEXT",
  out as "-o --out FILE"
}

// Each way that a run can end without a sampler, once its command line has been read.
type Failure =
  | bad_words(option: Text, problem: wording.Problem)
  | unreadable_list(io.Error)
  | not_utf8
  | empty
  | many_things
  | long_thing
  | same_file
  | unreadable_out(io.Error)
  | not_a_sampler(Path)
  | not_written(io.Error)

fn Failure.exit_code(self) -> u8 {
  if self is :not_written(_) { 3 } else { 2 }
}

fn Failure.message(self) -> LogLine {
  match self {
    :bad_words(option, problem) => system.unquoted_line("{option} {complaint(problem)}")
    :unreadable_list(reason) => "{reason}"
    :not_utf8 => "the list isn't UTF-8 text"
    :empty => "there's nothing on the list"
    :many_things => "--inventory can't stitch more than {inventory.max_things} things"
    :long_thing =>
      "--inventory can't stitch a thing of more than {wording.max_characters} characters"
    :same_file => "--out would overwrite the list"
    :unreadable_out(reason) => "--out won't replace a file that it can't read: {reason}"
    :not_a_sampler(path) => "--out won't replace a file that doesn't begin with <svg: {path}"
    :not_written(reason) => "the sampler wasn't written: {reason}"
  }
}

fn complaint(problem: wording.Problem) -> Text {
  match problem {
    :too_long => "has more than {wording.max_characters} characters"
    :nothing_to_stitch => "has nothing to stitch"
    // The codes tell apart characters that are invisible, or look like ones that can be stitched.
    :unstitchable(character) => {
      codes = character.char_list().map(c => "U+{Int(c).hex(4).upper_ascii()}")
      "has a character that can't be stitched: {character} ({codes.join(" ")})"
    }
  }
}

fn read_words(option: Str, given: cli.AnyText?) -> Passage? {
  written = try given
  wording.read(written.text()) catch problem { fail Failure.bad_words(option, problem) }
}

fn read_inscription(options: Options) -> Inscription {
  Inscription {
    motto: read_words("--motto", options.motto),
    has_inventory: options.inventory,
    signature: read_words("--signed", options.signed),
  }
}

// Refuses a list that --out would replace, whether it's named or redirected to standard input.
fn read_list(list: Path?, out: Path?) -> List<u8> {
  if list is some(path) {
    if out is some(saved) and io.is_same_file(path, saved) { fail Failure.same_file }
    return io.reader(path).read_all()
  }

  redirected = io.open_stdin() else return io.read_stdin()
  if out is some(saved) and io.stat(saved) is some(file) and file.is_same_file(redirected.stat()) {
    fail Failure.same_file
  }

  redirected.read_all()
}

fn read_items(options: Options) -> List<Text> {
  bytes = read_list(options.list?.path(), options.out?.path()) catch io.Error(reason) {
    fail Failure.unreadable_list(reason)
  }

  items = shopping.parse(bytes.utf8() else fail Failure.not_utf8)
  if items.is_empty() { fail Failure.empty }
  if options.inventory {
    if items.size > inventory.max_things { fail Failure.many_things }
    if items.any(item => wording.is_too_long(item)) { fail Failure.long_thing }
  }

  items
}

// How every sampler begins.
const svg_opening = "<svg"

// Whether saving there would destroy nothing but an SVG. A device or a pipe has nothing to destroy.
fn is_replaceable(path: Path) -> Bool {
  if io.stat(path)?.kind is not some(:file) { return true }
  var file = io.reader(path)
  file.fill(svg_opening.size) == 0 or file.buffered().starts_with(svg_opening)
}

// If several things are wrong, the words are refused first, then the list, and then --out.
fn make_sampler(options: Options) {
  inscription = read_inscription(options)
  items = read_items(options)
  out = options.out?.path()
  if out is some(path) {
    may_replace = is_replaceable(path) catch e { fail Failure.unreadable_out(e) }
    if not may_replace { fail Failure.not_a_sampler(path) }
  }

  picture = sampler.stitch(items, options.seed, inscription)
  io.save_or_print(out, add => add(picture)) catch e { fail Failure.not_written(e) }
}

fn main() -> u8 {
  options = cli.read<Options>("other-pocket") catch e { return cli.report(e) }
  make_sampler(options) catch failure {
    return io.report(failure.exit_code(), "other-pocket: {failure.message()}")
  }

  0
}

// other-pocket [LIST] [--seed N] [--motto TEXT] [--inventory] [--signed TEXT] [--out FILE]
import cli
import io
import system
import ./inventory
import ./sampler { Inscription }
import ./shopping
import ./wording { Passage }

// No file is written but the sampler, and that never takes the place of an ordinary file unless it
// was empty or began with "<svg".
claim never uses files except [files.read, io.save_or_print]
claim before io.save_or_print(_, _) { not io.save_or_print called }

claim before io.save_or_print(out, _) {
  if out is some(path) {
    (any io.stat(seen) returned found { seen == path and found?.kind is not some(:file) })
      or every contents: List<u8> {
        if io.holds(path.display(), contents) {
          contents.is_empty() or contents.starts_with("<svg")
        }
      }
  }
}

// Stitches a shopping list into an animated SVG sampler.
data Options {
  list: cli.FileOrDash?,  // the shopping list, or standard input if there's none
  seed: Int = 1,          // choose another order of manoeuvres
  motto: cli.AnyText?,    // stitch this in place of the chosen motto, with | between its lines
  inventory: Bool,        // stitch the list under the motto
  signed: cli.AnyText?,   // stitch this last of all, in smaller crosses
  out: cli.FileOrDash?,   // save the sampler here instead of printing it
}

Options is cli.Cli {
  list as "LIST",
  seed as "-s --seed N",
  motto as "--motto TEXT",
  signed as "--signed TEXT",
  out as "-o --out FILE"
}

table Refusal | message: LogLine {
  not_utf8    | "the list isn't UTF-8 text"
  empty       | "there's nothing on the list"
  same_file   | "--out would overwrite the list"
  many_things | "--inventory can't stitch more than 200 things"
  long_thing  | "--inventory can't stitch a thing of more than 200 characters"
}

type BadWords { option: Text, problem: wording.Problem }

fn BadWords.message(self) -> Text {
  match @problem {
    :too_long => "{@option} has more than {wording.max_characters} characters"
    :nothing_to_stitch => "{@option} has nothing to stitch"
    // The codes tell apart characters that are invisible, or look like ones that can be stitched.
    :unstitchable(character) => {
      codes = character.char_list().map(c => "U+{Int(c).hex(4).upper_ascii()}")
      "{@option} has a character that can't be stitched: {character} ({codes.join(" ")})"
    }
  }
}

fn read_words(option: Str, given: cli.AnyText?) -> Passage? {
  written = try given
  wording.read(written.text()) catch problem { fail BadWords { option, problem } }
}

fn read_inscription(options: Options) -> Inscription {
  Inscription {
    motto: read_words("--motto", options.motto),
    has_inventory: options.inventory,
    signature: read_words("--signed", options.signed),
  }
}

// Refuses a list that --out would replace, whether it's named or redirected to standard input.
fn read_list(list: Path?, out: Path?) -> List<u8> {
  if list is some(path) {
    if out is some(saved) and io.is_same_file(path, saved) { fail Refusal.same_file }
    return io.reader(path).read_all()
  }

  redirected = io.open_stdin() else return io.read_stdin()
  if out is some(saved) and io.stat(saved) is some(file) and file.is_same_file(redirected.stat()) {
    fail Refusal.same_file
  }

  redirected.read_all()
}

fn read_items(options: Options) -> List<Text> {
  bytes = read_list(options.list?.path(), options.out?.path())
  items = shopping.parse(bytes.utf8() else fail Refusal.not_utf8)
  if items.is_empty() { fail Refusal.empty }
  if options.inventory {
    if items.size > inventory.max_things { fail Refusal.many_things }
    if items.any(item => wording.is_too_long(item)) { fail Refusal.long_thing }
  }

  items
}

// How every sampler begins.
const svg_opening = "<svg"

// Whether saving there would destroy nothing but an SVG. A device or a pipe has nothing to destroy.
fn is_replaceable(path: Path) -> Bool {
  if io.stat(path)?.kind is not some(:file) { return true }
  var file = io.reader(path)
  file.fill(svg_opening.size) == 0 or file.buffered().starts_with(svg_opening)
}

fn main() -> u8 {
  options = cli.read<Options>("other-pocket") catch e { return cli.report(e) }
  inscription = read_inscription(options) catch e {
    return io.report(2, "other-pocket: {system.unquoted_line(e.message())}")
  }

  items = read_items(options) catch e {
    return match e {
      Refusal(refusal) => io.report(2, "other-pocket: {refusal.message}")
      io.Error(reason) => io.report(2, "other-pocket: {reason}")
    }
  }

  out = options.out?.path()
  if out is some(path) {
    may_replace = is_replaceable(path) catch e {
      return io.report(2, "other-pocket: --out won't replace a file that it can't read: {e}")
    }

    if not may_replace {
      return io.report(
        2,
        "other-pocket: --out won't replace a file that doesn't begin with <svg: {path}",
      )
    }
  }

  picture = sampler.stitch(items, options.seed, inscription)
  io.save_or_print(out, add => add(picture)) catch e {
    return io.report(3, "other-pocket: the sampler wasn't written: {e}")
  }

  0
}

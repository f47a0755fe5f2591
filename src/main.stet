// other-pocket [LIST] [--seed N] [--out FILE]
import cli
import io
import ./sampler
import ./shopping

// Stitches a shopping list into an animated SVG sampler.
data Options {
  list: cli.FileOrDash?,  // the shopping list, or standard input if there's none
  seed: Int = 1,          // choose another order of manoeuvres
  out: cli.FileOrDash?,   // save the sampler here instead of printing it
}

Options is cli.Cli {
  list as "LIST", seed as "-s --seed N", out as "-o --out FILE"
}

table Refusal | message: LogLine {
  not_utf8    | "the list isn't UTF-8 text"
  empty       | "there's nothing on the list"
  same_file   | "--out would overwrite the list"
}

// Refuses a list that --out would replace, whether it's named or redirected to standard input.
fn read_list(list: Path?, out: Path?) -> List<u8> {
  if list is some(path) {
    if out is some(saved) and io.is_same_file(path, saved) { fail Refusal.same_file }
    return io.reader(path).read_all()
  }

  redirected = io.open_stdin() else return io.read_stdin()
  if out is some(saved) and io.stat(saved) is some(file) and file.is_same_file(redirected.stat()) {
    fail Refusal.same_file
  }

  redirected.read_all()
}

fn read_items(options: Options) -> List<Text> {
  bytes = read_list(options.list?.path(), options.out?.path())
  items = shopping.parse(bytes.utf8() else fail Refusal.not_utf8)
  if items.is_empty() { fail Refusal.empty }
  items
}

fn main() -> u8 {
  options = cli.read<Options>("other-pocket") catch e { return cli.report(e) }
  items = read_items(options) catch e {
    return match e {
      Refusal(refusal) => io.report(2, "other-pocket: {refusal.message}")
      io.Error(reason) => io.report(2, "other-pocket: {reason}")
    }
  }

  picture = sampler.stitch(items, options.seed)
  io.save_or_print(options.out?.path(), add => add(picture)) catch e {
    return io.report(3, "other-pocket: the sampler wasn't written: {e}")
  }

  0
}

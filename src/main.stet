// other-pocket [LIST] [--seed N] [--out FILE]
import cli
import io
import ./sampler
import ./shopping

// Stitches a shopping list into an animated SVG sampler.
data Options {
  list: cli.FileOrDash?,  // the shopping list, or standard input if there's none
  seed: Int = 1,          // choose another order of manoeuvres
  out: cli.FileOrDash?,   // save the sampler here instead of printing it
}

Options is cli.Cli {
  list as "LIST", seed as "-s --seed N", out as "-o --out FILE"
}

fn would_overwrite_list(options: Options) -> Bool {
  list = options.list?.path() else return false
  out = options.out?.path() else return false
  io.is_same_file(list, out)
}

table Refusal | message: LogLine {
  not_utf8    | "the list isn't UTF-8 text"
  empty       | "there's nothing on the list"
  same_file   | "--out would overwrite the list"
}

fn read_items(options: Options) -> List<Text> {
  if would_overwrite_list(options) { fail Refusal.same_file }
  bytes = io.reader_or_stdin(options.list?.path()).read_all()
  items = shopping.parse(bytes.utf8() else fail Refusal.not_utf8)
  if items.is_empty() { fail Refusal.empty }
  items
}

fn main() -> u8 {
  options = cli.read<Options>("other-pocket") catch e { return cli.report(e) }
  items = read_items(options) catch e {
    return match e {
      Refusal(refusal) => io.report(2, "other-pocket: {refusal.message}")
      io.Error(reason) => io.report(2, "other-pocket: {reason}")
    }
  }

  picture = sampler.stitch(items, options.seed)
  io.save_or_print(options.out?.path(), add => add(picture)) catch e {
    return io.report(3, "other-pocket: the sampler wasn't written: {e}")
  }

  0
}

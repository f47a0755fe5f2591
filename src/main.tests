// These tests run the real main on a simulated machine.
import file_details
import system { FakeDisk }
import server/scenarios { CommandResult, read_file, run_command, write_file }

fn with_tool(scene: fn()) {
  scenarios.run(main, autostart: false, files: [("list", "milk\neggs\n")], scene)
}

fn refusal(message: Str) -> CommandResult {
  CommandResult { exit_code: 2, stderr: "other-pocket: {message}\n" }
}

test "the list comes from a file or standard input, and the result is printed or saved"
    with scenarios {
  with_tool(() => {
    printed = run_command("list")
    expect printed.exit_code == 0 and printed.stdout.contains("eggs")
    expect run_command("-o saved", input: "milk, eggs") == CommandResult {}
    expect read_file("saved") == printed.stdout
  })
}

test "a list that can't be used is refused" with scenarios {
  with_tool(() => {
    write_file("binary", [u8(0xff), 0xfe])
    expect run_command("binary") == refusal("the list isn't UTF-8 text")
    expect run_command("", input: " \n") == refusal("there's nothing on the list")
    expect run_command("missing") == refusal("\"missing\": no such file or folder")
    expect run_command("list -o list") == refusal("--out would overwrite the list")
    expect read_file("list") == "milk\neggs\n"
  })
}

test "a failed save is reported" with scenarios {
  with_tool(() => {
    message = "the sampler wasn't written: \"gifts/sampler.svg\": no such file or folder"
    expect run_command("list -o gifts/sampler.svg")
      == CommandResult { ..refusal(message), exit_code: 3 }
  })
}

test "the seed is 1 unless another is given" with scenarios {
  with_tool(() => {
    usual = run_command("list").stdout
    other = run_command("list -s 2")
    expect run_command("list --seed 1").stdout == usual
    expect other.exit_code == 0 and other.stdout != usual
    expect run_command("list --seed soon").exit_code == 2
  })
}

test "my own motto takes the place of the chosen one" with scenarios {
  with_tool(() => {
    picture = run_command("list --motto '-M&M|<3'").stdout
    expect picture.contains("<title>-M&amp;M|&lt;3</title>")
    expect picture.count("<title>") == run_command("list").stdout.count("<title>")
  })
}

test "a signature comes after the motto" with scenarios {
  with_tool(() => {
    picture = run_command("list --signed 'Ann, 2027' --motto Home").stdout
    expect (try picture.find_bytes("<title>Home<")) < (try picture.find_bytes("<title>Ann, 2027<"))
  })
}

test "words that can't be stitched are refused, and nothing is written" with scenarios {
  option = each("--motto", "--signed")
  (words, reason) = each(
    ("Mind The 豆", "has a character that can't be stitched: 豆 (U+8C46)"),
    (" | ", "has nothing to stitch"),
    ("", "has nothing to stitch"),
    ("W".repeat(201)[..], "has more than 200 characters"),
  )

  with_tool(() => {
    expect run_command("list -o saved {option} '{words}'") == refusal("{option} {reason}")
    expect read_file("saved") is none
  })
}

test "an inventory names each thing a second time" with scenarios {
  with_tool(() => {
    expect run_command("list --inventory").stdout.count("<title>eggs<") == 2
  })
}

test "too many things, or too long a thing, are refused only for an inventory" with scenarios {
  (most, too_much, reason) = each(
    ("leeks\n".repeat(200), "leeks\n".repeat(201), "more than 200 things"),
    ("é".repeat(200), "é".repeat(201), "a thing of more than 200 characters"),
  )

  with_tool(() => {
    expect run_command("--inventory -o saved", input: too_much)
      == refusal("--inventory can't stitch {reason}")
    expect read_file("saved") is none
    expect run_command("--motto Home --signed Ann", input: too_much).exit_code == 0
    expect run_command("--inventory", input: most).exit_code == 0
  })
}

fn not_a_sampler(name: Str) -> CommandResult {
  refusal("--out won't replace a file that doesn't begin with <svg: {name}")
}

test "the words are refused first, then the list, and then a file that isn't a sampler"
    with scenarios {
  drawing = "<?xml version='1.0'?>\n<svg/>\n"
  with_tool(() => {
    write_file("drawing.svg", drawing)
    write_file("bullets", "- [ ]\n2.\n;,\n")
    expect run_command("missing --signed '' --motto ' | ' -o drawing.svg")
      == refusal("--motto has nothing to stitch")
    expect run_command("bullets -o drawing.svg") == refusal("there's nothing on the list")
    expect run_command("list -o drawing.svg") == not_a_sampler("drawing.svg")
    expect read_file("drawing.svg") == drawing
  })
}

test "an old sampler is replaced, but my list isn't when I swap the names or pipe it in"
    with scenarios {
  with_tool(() => {
    write_file("sampler.svg", "<svg xmlns='http://www.w3.org/2000/svg'></svg>\n")
    expect run_command("list --out sampler.svg") == CommandResult {}
    expect read_file("sampler.svg") == run_command("list").stdout

    expect run_command("sampler.svg --out list") == not_a_sampler("list")
    expect run_command("--out list", input: "milk\neggs\n") == not_a_sampler("list")
    expect read_file("list") == "milk\neggs\n"
  })
}

test "--out replaces a file only if it's empty or begins with <svg" (opening: u8, rest: List<u8>)
    with scenarios {
  openings = ["", "<svg", "<sv", "<SVG", " <svg", "\u{feff}<svg", "<?xml?><svg", "milk\n<svg"]
  before = concat([openings[Int(opening) % openings.size], rest])
  command = each("list -o saved", "-o saved")
  with_tool(() => {
    write_file("saved", before)
    ended = run_command(command, input: "milk\neggs\n")
    after = scenarios.read_file_bytes("saved") else panic("the file has gone")
    if before.is_empty() or before.starts_with("<svg") {
      expect ended == CommandResult {} and after.contains("<title>eggs</title>")
    } else {
      expect ended == not_a_sampler("saved")
      expect after == before
    }
  })
}

test "--out leaves a file that it can't read, whatever is in it" with scenarios {
  before = each("", "<svg/>", "milk")
  with_tool(() => {
    write_file("saved", before)
    scenarios.main_host().edit_disk(disk => { disk.denied = ["saved"] })
    expect run_command("list -o saved") == refusal("\"saved\": access is denied")
    expect run_command("-o saved", input: "milk")
      == refusal("--out won't replace a file that it can't read: \"saved\": access is denied")
    expect read_file("saved") == before
  })
}

test "a file that may be written but not read isn't taken for an empty one"
    with Fs, Disk, FileInfo, FileControl = FakeDisk.new() {
  io.save("saved", each("", "<svg/>", "milk"))
  file_details.chmod("saved", 0o200)
  expect is_replaceable("saved") fails io.Error { reason: :denied, .. }
}

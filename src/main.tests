// Tests of the command line, and the maps and helpers that the tests in end_to_end/ share.
import server/scenarios { CommandResult, read_file_bytes, run_command, write_file }

const sample_map = "0-3 used\n4-9 reloadable\n10-11 used\n12-15 free\n"

pub const firmware_map = """
  0 reserved
  1-8 used
  9-10 free
  11-14 hole
  15-16 reloadable
  17-19 reserved
  20-27 used
  28-35 free
  36-39 hole
  40-45 used
  46-47 reserved

  """

// It has no reserved frame and no hole.
pub const plain_map = "0-7 used\n8-11 free\n12-15 reloadable\n16-23 used\n24-32 free\n33-39 used\n"

// It has leading zeros, and its lines end with CR LF.
pub const padded_map =
  "000-015 used # kernel\r\n016-047 free\r\n048-055 used\r\n056-063 reloadable\r\n"

// Its bitmaps have several words, and its copy list can take more than one page.
pub const large_map =
  "0-3 reserved\n4-303 used\n304-403 free\n404-511 hole\n512-677 reloadable\n678-699 used\n"

// Runs a test on a machine that has the program and these files.
pub fn with_files(files: [(Str, [u8])], scene: fn()) {
  scenarios.run(main, autostart: false, files: files, scene)
}

// Runs a test on a machine that has a map, its laptop's dump and an image of that.
pub fn with_image_of(map: Str, scene: fn()) {
  with_files([("map", map)], () => {
    expect run_command("fill map -o ram").exit_code == 0
    expect run_command("save map ram -o image").exit_code == 0
    scene()
  })
}

pub fn with_image(scene: fn()) { with_image_of(sample_map, scene) }

pub fn bytes_of(name: Str) -> List<u8> { read_file_bytes(name) else panic("the file should exist") }

pub fn flip_bit(name: Str, at: Int) {
  var bytes = bytes_of(name)
  bytes[at] ^= 1
  write_file(name, bytes)
}

pub fn page_of(ram: [u8], frame: Int) -> [u8] { ram[frame * 4096..][..4096] }

pub fn bad_input(message: Str) -> CommandResult {
  CommandResult { exit_code: 2, stderr: "shuffle: {message}\n" }
}

pub fn taken_homes(ranges: Str) -> CommandResult {
  CommandResult { exit_code: 4, stderr: "shuffle: the firmware has taken saved frames: {ranges}\n" }
}

// What --clear should print, given what a small laptop's restoration prints without it.
pub fn with_cleared_row(plain: CommandResult, pages: Int) -> CommandResult {
  count = if pages == 1 { "1 page " } else { "{pages} pages" }
  size = "{4 * pages} KiB"
  row = "Cleared{count.pad_start(36)}{size.pad_start(12)}\n"
  CommandResult { stdout: plain.stdout.replace("Restored.", "{row}Restored.") }
}

test "an option that's given twice is refused, so that neither value is dropped" with scenarios {
  (arguments, option) = each(
    ("plan image --loader 0-5 --loader 15", "--loader"),
    ("plan image --loader 4-303 --loader 304", "--loader"),
    ("restore image -l 0-5 --loader 15 -o new", "--loader"),
    ("plan image -l 0 --reserved 1 --reserved 15", "--reserved"),
    ("restore image -l 0 --reserved 1 --reserved 15 -o new", "--reserved"),
    ("restore image -l 0 -o other --out new", "--out"),
    ("save map ram -o other --out new", "--out"),
    ("fill map --seed 1 --seed 2 -o new", "--seed"),
  )
  with_image(() => {
    expect run_command(arguments) == bad_input("{option} was given twice (see --help)")
    expect read_file_bytes("new") is none
  })
}

test "--clear has no short form" with scenarios {
  with_image(() => {
    expect run_command("restore image --loader 0 -c") == bad_input("unknown option -c (see --help)")
  })
}

test "a thousands comma before a zero is refused as a malformed range" with scenarios {
  (mistyped, malformed) = each(
    ("plan image --loader 0-2,047", "plan image --loader 0-2,x"),
    ("restore image -l 0-3 --reserved 20-024 -o new", "restore image -l 0-3 --reserved x -o new"),
  )
  with_image_of("000-015 used\n016-063 free\n", () => {
    expect run_command(malformed).exit_code == 2
    expect run_command(mistyped) == run_command(malformed)
    expect read_file_bytes("new") is none
  })
}

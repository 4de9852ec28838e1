// What `plan` and `restore` refuse, and which refusal comes first.
import server/scenarios { CommandResult, read_file_bytes, run_command, write_file }
import ../main {
  bad_input, firmware_map, flip_bit, taken_homes, with_files, with_image, with_image_of,
}
import ../sample_images { bitmap_start, page_start }

test "the first refusal that applies is given, with no report and no dump" with scenarios {
  past_the_end = "goes past the laptop's last frame, which is 47"
  (options, refusal) = each(
    ("--loader 0-48 --reserved 0-48", bad_input("--loader {past_the_end}")),
    ("--loader 0-47 --reserved 0-48", bad_input("--reserved {past_the_end}")),
    ("--loader 5 --reserved 0x7ffffffff", bad_input("--reserved {past_the_end}")),
    ("--loader 44-47,34-37", bad_input("the loader can't be in frame 36, which is a hole")),
    ("--loader 36,18", bad_input("the loader can't be in frame 18, which is reserved")),
    ("--loader 12 --reserved 12", bad_input("the loader can't be in frame 12, which is a hole")),
    (
      "--loader 28-31 --reserved 1,29",
      bad_input("the loader can't be in frame 29, which is reserved"),
    ),
    (
      "--loader 28-36 --reserved 35",
      bad_input("the loader can't be in frame 35, which is reserved"),
    ),
    ("--loader 5-8 --reserved 41,26-40", taken_homes("26-27,40-41")),
    ("--loader 5-8 --reserved 9-47", taken_homes("20-27,40-45")),
  )
  command = each("plan image", "restore image -o woken", "restore image --clear -o woken")
  with_image_of(firmware_map, () => {
    expect run_command("{command} {options}") == refusal

    flip_bit("image", bitmap_start(2))  // This is the bitmap of holes.
    expect run_command("{command} {options}") == CommandResult {
      exit_code: 3,
      stderr: "shuffle: can't use the image: its bitmap is damaged\n",
    }

    expect read_file_bytes("woken") is none
  })
}

test "planning refuses a bad loader" with scenarios {
  with_image(() => {
    expect run_command("plan image --loader 15").exit_code == 0
    expect run_command("plan image --loader 15-16")
      == bad_input("--loader goes past the laptop's last frame, which is 15")
    mistyped = run_command("plan image --loader 1,")
    expect mistyped.exit_code == 2 and mistyped.stderr.contains("must be ranges of frames")
  })
}

test "every taken home is listed, however many there are" with scenarios {
  map = List.filled_by(400, at => "{2 * at} free\n{2 * at + 1} used\n").join("")
  with_files([("map", map)], () => {
    write_file("ram", List.filled(800 * 4096, u8(0)))
    expect run_command("save map ram -o image").exit_code == 0
    expect run_command("plan image --loader 0 --reserved 1-799")
      == taken_homes(List.filled_by(400, at => "{2 * at + 1}").join(","))
  })
}

test "an image that can't fit is refused, after its report" with scenarios {
  with_image(() => {
    expect run_command("plan image --loader 0-4").exit_code == 0
    expect run_command("plan image --loader 10-15").exit_code == 1
    refusal = run_command("plan image --loader 0-5")
    expect refusal.exit_code == 1 and refusal.stdout.contains("Spare memory needed")
    expect refusal.stderr
      == "shuffle: the image can't fit: it needs 9 spare frames, and the laptop has 8\n"
  })
}

test "one more reserved frame leaves too little room" with scenarios {
  with_image_of(firmware_map, () => {
    expect run_command("restore image --loader 5-8,28 --reserved 9-12,30") == CommandResult {
      exit_code: 1,
      stdout: """
        Memory                             40 pages     160 KiB
          reserved                          9 pages      36 KiB
        Holes                               8 pages      32 KiB
        Loader                              5 pages      20 KiB
        Saved                              22 pages      88 KiB
          straight home                    18 pages      72 KiB
          extra copies                      4 pages      16 KiB
        Spare memory needed                 9 pages      36 KiB
          waiting pages                     4 pages      16 KiB
          copy list                         1 page        4 KiB
          page tables                       3 pages      12 KiB
          copy code                         1 page        4 KiB
        Spare memory available              8 pages      32 KiB
        Each bitmap takes 8 bytes.

        """,
      stderr: "shuffle: the image can't fit: it needs 9 spare frames, and the laptop has 8\n",
    }
  })
}

test "a refused restoration writes nothing, and lack of room is found first" with scenarios {
  with_image(() => {
    expect run_command("restore image --loader 0 -o image")
      == bad_input("--out would overwrite an input")

    flip_bit("image", page_start(0))
    expect run_command("restore image --loader 0-5 -o woken").exit_code == 1
    refusal = run_command("restore image --loader 0 -o woken")
    expect refusal.exit_code == 3
    expect refusal.stderr == "shuffle: can't use the image: one of its pages is damaged\n"
    expect read_file_bytes("woken") is none
  })
}

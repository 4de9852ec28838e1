// What `restore --clear` zeros and prints.
import server/scenarios { CommandResult, read_file_bytes, run_command }
import ../main {
  bad_input, bytes_of, firmware_map, flip_bit, page_of, plain_map, with_cleared_row, with_image,
  with_image_of,
}
import ../memory { zero_page }
import ../sample_images { page_start }

test "--clear leaves the saved pages, and zeros everywhere else" with scenarios {
  with_image_of(plain_map, () => {
    expect run_command("restore image --loader 4-9 --clear -v -o woken") == CommandResult {
      stdout: """
        Memory                             40 pages     160 KiB
        Loader                              6 pages      24 KiB
        Saved                              23 pages      92 KiB
          straight home                    19 pages      76 KiB
          extra copies                      4 pages      16 KiB
        Spare memory needed                 9 pages      36 KiB
          waiting pages                     4 pages      16 KiB
          copy list                         1 page        4 KiB
          page tables                       3 pages      12 KiB
          copy code                         1 page        4 KiB
        Spare memory available             15 pages      60 KiB
        Each bitmap takes 8 bytes.
        Copy code:   10
        Page tables: 11-13
        Copy list:   14
        Final copy, from waiting frames to homes:
          15 -> 4
          24-26 -> 5-7
        Cleared                            17 pages      68 KiB
        Restored. Every saved page is in its original frame, and the checksum matches.

        """,
    }

    (woken, ram) = (bytes_of("woken"), bytes_of("ram"))
    expect woken.size == ram.size
    for frame in 0..40 {
      is_saved = frame is 0..=7 | 16..=23 | 33..=39
      expect page_of(woken, frame) == if is_saved { page_of(ram, frame) } else { zero_page[..] }
    }
  })
}

test "without --clear, the waiting frames keep their copies" with scenarios {
  with_image_of(plain_map, () => {
    expect run_command("restore image --loader 4-9 -o woken") == CommandResult {
      stdout: """
        Memory                             40 pages     160 KiB
        Loader                              6 pages      24 KiB
        Saved                              23 pages      92 KiB
          straight home                    19 pages      76 KiB
          extra copies                      4 pages      16 KiB
        Spare memory needed                 9 pages      36 KiB
          waiting pages                     4 pages      16 KiB
          copy list                         1 page        4 KiB
          page tables                       3 pages      12 KiB
          copy code                         1 page        4 KiB
        Spare memory available             15 pages      60 KiB
        Each bitmap takes 8 bytes.
        Restored. Every saved page is in its original frame, and the checksum matches.

        """,
    }

    for (waiting, home) in [(15, 4), (24, 5), (25, 6), (26, 7)] {
      expect page_of(bytes_of("woken"), waiting) == page_of(bytes_of("ram"), home)
    }
  })
}

test "--clear neither writes nor counts reserved frames and holes" with scenarios {
  with_image_of(firmware_map, () => {
    command = "restore image --loader 5-8,28 --reserved 0x1e,10-12,19 -v"
    expect run_command("{command} --clear -o woken") == with_cleared_row(run_command(command), 10)

    (woken, ram) = (bytes_of("woken"), bytes_of("ram"))
    for frame in 0..48 {
      page = page_of(woken, frame)
      match frame {
        1..=8 | 20..=27 | 40..=45 => expect page == page_of(ram, frame)
        0 | 10 | 17..=19 | 30 | 46..=47 => expect page.all(byte => byte == 0xee)
        11..=14 | 36..=39 => expect page.all(byte => byte == 0xff)
        else => expect page == zero_page
      }
    }
  })
}

test "the loader is cleared when there's no other frame to clear" with scenarios {
  with_image_of(each("0-1 used\n2 free", "0 hole\n1 reserved\n2 free"), () => {
    plain = run_command("restore image --loader 2")
    expect run_command("restore image --loader 2 --clear") == with_cleared_row(plain, 1)
  })
}

test "--clear adds its row, with or without a final copy" with scenarios {
  with_image_of(plain_map, () => {
    expect run_command("restore image --loader 20-27 --clear") == CommandResult {
      stdout: """
        Memory                             40 pages     160 KiB
        Loader                              8 pages      32 KiB
        Saved                              23 pages      92 KiB
          straight home                    19 pages      76 KiB
          extra copies                      4 pages      16 KiB
        Spare memory needed                 9 pages      36 KiB
          waiting pages                     4 pages      16 KiB
          copy list                         1 page        4 KiB
          page tables                       3 pages      12 KiB
          copy code                         1 page        4 KiB
        Spare memory available             13 pages      52 KiB
        Each bitmap takes 8 bytes.
        Cleared                            17 pages      68 KiB
        Restored. Every saved page is in its original frame, and the checksum matches.

        """,
    }

    expect run_command("restore image --loader 24-32 --clear -v") == CommandResult {
      stdout: """
        Memory                             40 pages     160 KiB
        Loader                              9 pages      36 KiB
        Saved                              23 pages      92 KiB
          straight home                    23 pages      92 KiB
          extra copies                      0 pages       0 KiB
        Spare memory needed                 0 pages       0 KiB
          waiting pages                     0 pages       0 KiB
          copy list                         0 pages       0 KiB
          page tables                       0 pages       0 KiB
          copy code                         0 pages       0 KiB
        Spare memory available              8 pages      32 KiB
        Each bitmap takes 8 bytes.
        Cleared                            17 pages      68 KiB
        Restored. Every saved page is in its original frame, and the checksum matches.

        """,
    }
  })
}

test "an image that can't fit gets no Cleared row, and plan doesn't take --clear" with scenarios {
  with_image_of(plain_map, () => {
    expect run_command("restore image --loader 0-19 --clear") == CommandResult {
      exit_code: 1,
      stdout: """
        Memory                             40 pages     160 KiB
        Loader                             20 pages      80 KiB
        Saved                              23 pages      92 KiB
          straight home                    11 pages      44 KiB
          extra copies                     12 pages      48 KiB
        Spare memory needed                17 pages      68 KiB
          waiting pages                    12 pages      48 KiB
          copy list                         1 page        4 KiB
          page tables                       3 pages      12 KiB
          copy code                         1 page        4 KiB
        Spare memory available              9 pages      36 KiB
        Each bitmap takes 8 bytes.

        """,
      stderr: "shuffle: the image can't fit: it needs 17 spare frames, and the laptop has 9\n",
    }

    expect run_command("plan image --loader 4-9 --clear")
      == bad_input("unknown option --clear (see --help)")
  })
}

test "there's no Cleared row if the dump can't be written, or a page is damaged" with scenarios {
  with_image(() => {
    unwritten = run_command("restore image --loader 0 --clear -o lost/woken")
    expect unwritten.exit_code == 2
    expect unwritten == run_command("restore image --loader 0 -o lost/woken")
    expect unwritten.stdout == run_command("plan image --loader 0").stdout

    flip_bit("image", page_start(5) + 4095)  // This is the last byte of the last page.
    refusal = run_command("restore image --loader 0 --clear -o woken")
    expect refusal.exit_code == 3 and refusal == run_command("restore image --loader 0 -o woken")
    expect read_file_bytes("woken") is none
  })
}

// What `plan` and `restore` print, and the memory that comes back.
import bitset { BitSet }
import server/scenarios { CommandResult, read_file_bytes, run_command, write_file }
import ../layout { Layout }
import ../main {
  bytes_of, firmware_map, large_map, padded_map, page_of, plain_map, taken_homes, with_cleared_row,
  with_files, with_image, with_image_of,
}
import ../memory { zero_page }
import ../off_limits { OffLimits }
import ../sample_images { Release, image_bytes }
import ../samples { Role }

test "a plan shows the extra copies, the spare memory and its frames" with scenarios {
  with_image(() => {
    expect run_command("plan image --loader 10,2-4,0x3 -v") == CommandResult {
      stdout: """
        Memory                             16 pages      64 KiB
        Loader                              4 pages      16 KiB
        Saved                               6 pages      24 KiB
          straight home                     3 pages      12 KiB
          extra copies                      3 pages      12 KiB
        Spare memory needed                 8 pages      32 KiB
          waiting pages                     3 pages      12 KiB
          copy list                         1 page        4 KiB
          page tables                       3 pages      12 KiB
          copy code                         1 page        4 KiB
        Spare memory available              9 pages      36 KiB
        Each bitmap takes 8 bytes.
        Copy code:   5
        Page tables: 6-8
        Copy list:   9
        Final copy, from waiting frames to homes:
          12-13 -> 2-3
          14 -> 10

        """,
    }
  })
}

test "255 moves fit in one page of the list" with scenarios {
  with_image_of(large_map, () => {
    expect run_command("plan image -l 100-258,4-120 -v") == CommandResult {
      stdout: """
        Memory                            592 pages     2.3 MiB
          reserved                          4 pages      16 KiB
        Holes                             108 pages     432 KiB
        Loader                            255 pages    1020 KiB
        Saved                             322 pages     1.3 MiB
          straight home                    67 pages     268 KiB
          extra copies                    255 pages    1020 KiB
        Spare memory needed               260 pages     1.0 MiB
          waiting pages                   255 pages    1020 KiB
          copy list                         1 page        4 KiB
          page tables                       3 pages      12 KiB
          copy code                         1 page        4 KiB
        Spare memory available            266 pages     1.0 MiB
        Each bitmap takes 88 bytes.
        Copy code:   304
        Page tables: 305-307
        Copy list:   308
        Final copy, from waiting frames to homes:
          309-403 -> 4-98
          512-671 -> 99-258

        """,
    }
  })
}

test "256 moves take a second page, and here every safe frame" with scenarios {
  with_image_of(large_map, () => {
    restored = run_command("restore image --loader 4-259 --reserved 400-410 --clear -v")
    expect restored == CommandResult {
      stdout: """
        Memory                            592 pages     2.3 MiB
          reserved                          8 pages      32 KiB
        Holes                             108 pages     432 KiB
        Loader                            256 pages     1.0 MiB
        Saved                             322 pages     1.3 MiB
          straight home                    66 pages     264 KiB
          extra copies                    256 pages     1.0 MiB
        Spare memory needed               262 pages     1.0 MiB
          waiting pages                   256 pages     1.0 MiB
          copy list                         2 pages       8 KiB
          page tables                       3 pages      12 KiB
          copy code                         1 page        4 KiB
        Spare memory available            262 pages     1.0 MiB
        Each bitmap takes 88 bytes.
        Copy code:   304
        Page tables: 305-307
        Copy list:   308-309
        Final copy, from waiting frames to homes:
          310-399 -> 4-93
          512-677 -> 94-259
        Cleared                           262 pages     1.0 MiB
        Restored. Every saved page is in its original frame, and the checksum matches.

        """,
    }
  })
}

test "every used page comes back, wherever the loader is" with scenarios {
  loader = each("0", "0-4", "2-4,10", "10-14", "4-9,12-15")
  with_image(() => {
    planned = run_command("plan image --loader {loader} -v").stdout
    expect run_command("restore image --loader {loader} -v -o woken") == CommandResult {
      stdout: "{planned}Restored. Every saved page is in its original frame, and the checksum matches.\n",
    }

    (woken, ram) = (bytes_of("woken"), bytes_of("ram"))
    expect woken.size == ram.size
    for frame in [0, 1, 2, 3, 10, 11] { expect page_of(woken, frame) == page_of(ram, frame) }
  })
}

test "an image with no pages is restored" with scenarios {
  with_image(() => {
    write_file("map", "0-15 free")
    expect run_command("save map ram -o image").exit_code == 0
    expect run_command("restore image --loader 0-15").exit_code == 0
  })
}

type Roles = List<Role> where it.size <= 80

// This knows that a small laptop's final copy takes five frames besides those of the waiting pages.
test "any small laptop comes back or is refused, as a plain count says" (
  scattered: Roles,
  extra: u8,
) with scenarios {
  roles = scattered + List.filled(extra % 16, Role.safe) + [Role.loader]
  var map = "", loader = List<Text>()
  for frame, role in roles {
    kind = match role {
      :home | :blocked => "used"
      :safe | :loader => if frame % 2 == 0 { "free" } else { "reloadable" }
      :reserved | :hole => role.name
    }

    map.add("{frame} {kind}\n")
    if role.is_loader { loader.insert(0, "{frame}") }
  }

  blocked = roles.count(role => role is :blocked)
  needed = if blocked == 0 { 0 } else { blocked + 5 }
  fits = needed <= roles.count(role => role is :safe)
  with_image_of(map, () => {
    restored = run_command("restore image --loader {loader.join(",")} -o woken")
    expect restored.exit_code == if fits { 0 } else { 1 }
    expect (read_file_bytes("woken") is not none) == fits
    cleared = run_command("restore image --loader {loader.join(",")} --clear -o clean")
    if not fits {
      expect cleared == restored and read_file_bytes("clean") is none
      return
    }

    expect cleared == with_cleared_row(restored, roles.count(role => role is :safe | :loader))

    (woken, clean, ram) = (bytes_of("woken"), bytes_of("clean"), bytes_of("ram"))
    expect woken.size == ram.size and clean.size == ram.size
    for frame, role in roles {
      page = page_of(woken, frame)
      expect page_of(clean, frame) == if role is :safe | :loader { zero_page[..] } else { page }
      match role {
        :home | :blocked => expect page == page_of(ram, frame)
        :loader => expect page.all(byte => byte == 0xcc)
        :reserved => expect page.all(byte => byte == 0xee)
        :hole => expect page.all(byte => byte == 0xff)
        :safe =>
          expect (page != zero_page) == (roles[..frame].count(lower => lower is :safe) < needed)
      }
    }
  })
}

test "leading zeros are accepted in hex ranges" with scenarios {
  with_image_of(padded_map, () => {
    restored = run_command("restore image --loader 0,0x0002-0x0003,50 --reserved 0x010,20 -v")
    expect restored == CommandResult {
      stdout: """
        Memory                             64 pages     256 KiB
          reserved                          2 pages       8 KiB
        Loader                              4 pages      16 KiB
        Saved                              24 pages      96 KiB
          straight home                    20 pages      80 KiB
          extra copies                      4 pages      16 KiB
        Spare memory needed                 9 pages      36 KiB
          waiting pages                     4 pages      16 KiB
          copy list                         1 page        4 KiB
          page tables                       3 pages      12 KiB
          copy code                         1 page        4 KiB
        Spare memory available             38 pages     152 KiB
        Each bitmap takes 8 bytes.
        Copy code:   17
        Page tables: 18-19,21
        Copy list:   22
        Final copy, from waiting frames to homes:
          23 -> 0
          24-25 -> 2-3
          26 -> 50
        Restored. Every saved page is in its original frame, and the checksum matches.

        """,
    }
  })
}

test "a plan keeps clear of the image's reserved frames and holes" with scenarios {
  with_image_of(firmware_map, () => {
    expect run_command("plan image --loader 5-8,28 -v") == CommandResult {
      stdout: """
        Memory                             40 pages     160 KiB
          reserved                          6 pages      24 KiB
        Holes                               8 pages      32 KiB
        Loader                              5 pages      20 KiB
        Saved                              22 pages      88 KiB
          straight home                    18 pages      72 KiB
          extra copies                      4 pages      16 KiB
        Spare memory needed                 9 pages      36 KiB
          waiting pages                     4 pages      16 KiB
          copy list                         1 page        4 KiB
          page tables                       3 pages      12 KiB
          copy code                         1 page        4 KiB
        Spare memory available             11 pages      44 KiB
        Each bitmap takes 8 bytes.
        Copy code:   9
        Page tables: 10,15-16
        Copy list:   29
        Final copy, from waiting frames to homes:
          30-33 -> 5-8

        """,
    }
  })
}

test "the firmware can reserve frames on waking, though the map had none" with scenarios {
  with_image(() => {
    restored = run_command("restore image --loader 0 --reserved 6,4,0x4 -v -o woken")
    expect restored.exit_code == 0 and restored.stdout.starts_with("""
      Memory                             16 pages      64 KiB
        reserved                          2 pages       8 KiB
      Loader                              1 page        4 KiB
      """)
    expect restored.stdout.contains("Copy code:   5\nPage tables: 7-9\n")

    woken = bytes_of("woken")
    for frame in 0..4 {
      expect page_of(woken, frame) == page_of(bytes_of("ram"), frame)
    }

    for frame in [4, 6] { expect page_of(woken, frame).all(byte => byte == 0xee) }

    expect run_command("plan image --loader 0 --reserved 2-10") == taken_homes("2-3,10")
  })
}

test "a frame that's reserved twice counts once, and a hole stays a hole" with scenarios {
  with_image_of(firmware_map, () => {
    restored = run_command("restore image --loader 5-8,28 --reserved 0x1e,10-12,19 -v -o woken")
    expect restored == CommandResult {
      stdout: """
        Memory                             40 pages     160 KiB
          reserved                          8 pages      32 KiB
        Holes                               8 pages      32 KiB
        Loader                              5 pages      20 KiB
        Saved                              22 pages      88 KiB
          straight home                    18 pages      72 KiB
          extra copies                      4 pages      16 KiB
        Spare memory needed                 9 pages      36 KiB
          waiting pages                     4 pages      16 KiB
          copy list                         1 page        4 KiB
          page tables                       3 pages      12 KiB
          copy code                         1 page        4 KiB
        Spare memory available              9 pages      36 KiB
        Each bitmap takes 8 bytes.
        Copy code:   9
        Page tables: 15-16,29
        Copy list:   31
        Final copy, from waiting frames to homes:
          32-35 -> 5-8
        Restored. Every saved page is in its original frame, and the checksum matches.

        """,
    }

    (woken, ram) = (bytes_of("woken"), bytes_of("ram"))
    expect woken.size == 48 * 4096
    for frame in 0..48 {
      page = page_of(woken, frame)
      expect page.all(byte => byte == 0xee) == (frame is 0 | 10 | 17..=19 | 30 | 46..=47)
      expect page.all(byte => byte == 0xff) == (frame is 11..=14 | 36..=39)
      expect (page == page_of(ram, frame)) == (frame is 1..=8 | 20..=27 | 40..=45)
    }
  })
}

// `save` never writes one, but another program might.
test "an image whose two extra bitmaps are empty is restored" with scenarios {
  layout = Layout { frame_count: 8, saved: BitSet.of([0]), off_limits: OffLimits {} }
  bytes = image_bytes(layout, _ => [7; 4096])
  expect bytes.starts_with("HIBSHUF4")
  with_files([], () => {
    write_file("image", each(Release.all).image(bytes))
    expect run_command("restore image --loader 0 -o woken").exit_code == 0
    expect page_of(bytes_of("woken"), 0).all(byte => byte == 7)
  })
}

test "an earlier release's image plans and restores as a new one does" with scenarios {
  with_image_of(each(plain_map, firmware_map), () => {
    write_file("earlier", Release.earlier.image(bytes_of("image")))
    for command in ["plan", "restore -o woken", "restore --clear -o woken"] {
      (current, woken) = (run_command("{command} image -l 5-8 -v"), read_file_bytes("woken"))
      expect current.exit_code == 0 and run_command("{command} earlier -l 5-8 -v") == current
      expect read_file_bytes("woken") == woken
    }
  })
}

test "an image that an earlier release saved is restored" with scenarios {
  // The four odd characters after each section are its checksum.
  page = "page 12 ".pad_end(4096, '.')
  header = concat(["HIBSHUF1", u64(1035).le_bytes(), "\u{8}GA5"])
  bitmap = concat([[u8(8)], List.filled(135, u8(0)), "!rHA"])
  with_files([], () => {
    write_file("image", concat([header, bitmap, page, "$M\u{12}X"]))
    expect run_command("restore image --loader 3 -v -o woken") == CommandResult {
      stdout: """
        Memory                          1,035 pages     4.0 MiB
        Loader                              1 page        4 KiB
        Saved                               1 page        4 KiB
          straight home                     0 pages       0 KiB
          extra copies                      1 page        4 KiB
        Spare memory needed                 6 pages      24 KiB
          waiting pages                     1 page        4 KiB
          copy list                         1 page        4 KiB
          page tables                       3 pages      12 KiB
          copy code                         1 page        4 KiB
        Spare memory available          1,034 pages     4.0 MiB
        Each bitmap takes 136 bytes.
        Copy code:   0
        Page tables: 1-2,4
        Copy list:   5
        Final copy, from waiting frames to homes:
          6 -> 3
        Restored. Every saved page is in its original frame, and the checksum matches.

        """,
    }

    expect page_of(bytes_of("woken"), 3) == page.bytes
  })
}

test "an earlier release's image with three bitmaps and no pages is restored" with scenarios {
  header = concat(["HIBSHUF2", u64(30).le_bytes(), "\u{e}xYe"])
  saved = concat([u64(0).le_bytes(), "w[\u{7f}]"])
  reserved = concat([u64(0b111).le_bytes(), "X(i\u{7}"])
  holes = concat([u64(0b11111 << 9).le_bytes(), "\u{15}\"h\u{15}"])
  with_files([("image", concat([header, saved, reserved, holes]))], () => {
    expect run_command("restore image --loader 29 --clear -v") == CommandResult {
      stdout: """
        Memory                             25 pages     100 KiB
          reserved                          3 pages      12 KiB
        Holes                               5 pages      20 KiB
        Loader                              1 page        4 KiB
        Saved                               0 pages       0 KiB
          straight home                     0 pages       0 KiB
          extra copies                      0 pages       0 KiB
        Spare memory needed                 0 pages       0 KiB
          waiting pages                     0 pages       0 KiB
          copy list                         0 pages       0 KiB
          page tables                       0 pages       0 KiB
          copy code                         0 pages       0 KiB
        Spare memory available             21 pages      84 KiB
        Each bitmap takes 8 bytes.
        Cleared                            22 pages      88 KiB
        Restored. Every saved page is in its original frame, and the checksum matches.

        """,
    }
  })
}

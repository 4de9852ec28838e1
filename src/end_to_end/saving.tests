// What `fill` and `save` write and print, and what they refuse.
import sim
import server/scenarios { CommandResult, read_file_bytes, run_command, write_file }
import ../main {
  bad_input, bytes_of, firmware_map, large_map, padded_map, page_of, plain_map, with_image,
  with_image_of,
}
import ../sample_images { page_start }

test "a seed decides a dump's bytes" with scenarios {
  with_image(() => {
    expect run_command("fill map -o same --seed 1").exit_code == 0
    expect run_command("fill map -o other --seed 2").exit_code == 0
    expect bytes_of("ram").size == 16 * 4096
    expect bytes_of("same") == bytes_of("ram") and bytes_of("other") != bytes_of("ram")
  })
}

test "reserved frames and holes are filled as free ones are, and each has its own row"
    with scenarios {
  with_image(() => {
    write_file("reserved", "0-15 reserved")
    write_file("holes", "0 free\n1-15 hole")
    expect run_command("fill reserved -o first").stdout.lines()[4..]
      == ["  reserved                         16 pages      64 KiB"]
    expect run_command("fill holes -o second").stdout.lines()[4..]
      == ["Holes                              15 pages      60 KiB"]
    expect bytes_of("first") == bytes_of("ram") and bytes_of("second") == bytes_of("ram")
  })
}

// `fill` prints the map's rows, and `save` prints those and then the image's.
fn expect_reports(map: Str, map_rows: Str, image_rows: Str) {
  with_image_of(map, () => {
    expect run_command("fill map -o ram") == CommandResult { stdout: map_rows }
    expect run_command("fill map --seed 7 -o ram") == CommandResult { stdout: map_rows }
    expect run_command("save map ram --out image")
      == CommandResult { stdout: map_rows + image_rows }
    expect image_rows.contains("takes {bytes_of("image").size.with_commas()} bytes")
  })
}

test "filling and saving count each kind of frame" with scenarios {
  map_rows = """
    Memory                             40 pages     160 KiB
      used                             23 pages      92 KiB
      reloadable                        4 pages      16 KiB
      free                             13 pages      52 KiB

    """
  image_rows = """
    Left out                           17 pages      68 KiB
    Saved                              23 pages      92 KiB
    The image takes 94,340 bytes, of which 8 are its bitmap.

    """
  expect_reports(plain_map, map_rows, image_rows)
}

test "filling and saving count reserved frames as memory, but not holes" with scenarios {
  map_rows = """
    Memory                             40 pages     160 KiB
      used                             22 pages      88 KiB
      reloadable                        2 pages       8 KiB
      free                             10 pages      40 KiB
      reserved                          6 pages      24 KiB
    Holes                               8 pages      32 KiB

    """
  image_rows = """
    Left out                           18 pages      72 KiB
    Saved                              22 pages      88 KiB
    The image takes 90,264 bytes, of which 24 are its bitmaps.

    """
  expect_reports(firmware_map, map_rows, image_rows)
}

test "saving rounds each bitmap up to whole words" with scenarios {
  map_rows = """
    Memory                            592 pages     2.3 MiB
      used                            322 pages     1.3 MiB
      reloadable                      166 pages     664 KiB
      free                            100 pages     400 KiB
      reserved                          4 pages      16 KiB
    Holes                             108 pages     432 KiB

    """
  image_rows = """
    Left out                          270 pages     1.1 MiB
    Saved                             322 pages     1.3 MiB
    The image takes 1,320,504 bytes, of which 264 are its bitmaps.

    """
  expect_reports(large_map, map_rows, image_rows)
}

test "CR LF and leading zeros are accepted in a map" with scenarios {
  map_rows = """
    Memory                             64 pages     256 KiB
      used                             24 pages      96 KiB
      reloadable                        8 pages      32 KiB
      free                             32 pages     128 KiB

    """
  image_rows = """
    Left out                           40 pages     160 KiB
    Saved                              24 pages      96 KiB
    The image takes 98,440 bytes, of which 8 are its bitmap.

    """
  expect_reports(padded_map, map_rows, image_rows)
}

test "an image has the used pages and no others" with scenarios {
  with_image(() => {
    expect run_command("save map ram -o image").stdout == """
      Memory                             16 pages      64 KiB
        used                              6 pages      24 KiB
        reloadable                        6 pages      24 KiB
        free                              4 pages      16 KiB
      Left out                           10 pages      40 KiB
      Saved                               6 pages      24 KiB
      The image takes 24,640 bytes, of which 8 are its bitmap.

      """

    (saved, ram) = (bytes_of("image"), bytes_of("ram"))
    expect saved.size == 24_640
    for index, frame in [0, 1, 2, 3, 10, 11] {
      expect saved[page_start(index)..][..4096] == page_of(ram, frame)
    }
  })
}

test "saving refuses bad input, and writes nothing" with scenarios {
  with_image(() => {
    write_file("gap", "0-3 used\n5-15 free")
    write_file("small", "0 used")
    expect run_command("save gap ram -o new")
      == bad_input("map line 2: the range must start at frame 4")
    expect run_command("save small ram -o new")
      == bad_input("the dump has 65536 bytes, but the map describes 4096")
    expect run_command("save map lost -o new") == bad_input("\"lost\": no such file or folder")
    expect read_file_bytes("new") is none
    for arguments in ["fill map -o map", "save map ram -o map", "save map ram -o ./ram"] {
      expect run_command(arguments) == bad_input("--out would overwrite an input")
    }
  })
}

test "a map of nothing but holes is refused" with scenarios {
  with_image(() => {
    write_file("map", "0-3 hole\n4-15 hole")
    for arguments in ["fill map -o new", "save map ram -o new"] {
      expect run_command(arguments) == bad_input("the map lists nothing but holes")
    }

    expect read_file_bytes("new") is none
  })
}

test "a map with a lone CR is refused, and nothing is written" with scenarios {
  (map, line) = each(
    ("0-7 used # kernel\r8-15 used\n8-15 free\n", 1),
    ("0-15 used\n16-47 free\n48-55 used # drivers\r56-63 used\n56-63 free\n", 3),
    ("0-15 used\r\n16-63 free\r", 2),
  )
  with_image(() => {
    write_file("map", map)
    for arguments in ["save map ram -o new", "fill map -o new"] {
      expect run_command(arguments) == bad_input("map line {line}: a CR must be followed by an LF")
    }

    expect read_file_bytes("new") is none
  })
}

test "a folder is called a folder, and a huge map is refused by its dump's size" with scenarios {
  with_image(() => {
    write_file("maps/huge", "0-0x7ffffffff used")
    expect run_command("save maps/huge ram -o new")
      == bad_input("the dump has 65536 bytes, but the map describes 140737488355328")
    for arguments in ["save map maps -o new", "plan maps --loader 0"] {
      expect run_command(arguments) == bad_input("\"maps\": it's a folder")
    }
  })
}

// Saves the dump, while another program rewrites it in place just before one file operation.
// Returns none if the command ends before that operation.
fn save_during_rewrite(operation: Int, rewritten: [u8]) -> CommandResult? {
  (saved, rewrite) = sim.pause_at_file_operation(
    operation,
    1m,
    () => run_command("save map ram -o image"),
    _ => write_file("ram", rewritten),
  )
  rewrite.map(_ => saved)
}

test "whenever a dump is rewritten, its image is of one whole dump, or isn't saved" with scenarios {
  (operation, frame_count) = (each(1..=40), each(12, 16, 20))
  with_image(() => {
    (ram, rewritten) = (bytes_of("ram"), List.filled(frame_count * 4096, u8(7)))
    write_file("rewritten", rewritten)
    _ = run_command("save map rewritten -o newer")  // This is refused if its size is wrong.
    whole_images = [read_file_bytes("image"), read_file_bytes("newer")]

    write_file("image", "old")
    saved = save_during_rewrite(operation, rewritten) else {
      expect bytes_of("ram") == ram and bytes_of("image") == whole_images[0]
      return
    }

    expect operation < 40  // So no operation is left out.
    if saved.exit_code == 0 {
      expect whole_images.has(bytes_of("image"))
    } else {
      expect saved.exit_code == 2 and bytes_of("image") == "old".bytes
      if frame_count == 16 {
        expect saved == bad_input("\"ram\": it has changed since it was read")
      }
    }
  })
}

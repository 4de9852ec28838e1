// Damaged images, as the commands refuse them. image.tests tries each kind of damage.
import crc
import server/scenarios { CommandResult, read_file_bytes, run_command, write_file }
import ../main { bytes_of, with_image }
import ../sample_images { page_start }

test "a file that's no image is refused" with scenarios {
  with_image(() => {
    expect run_command(each("plan ram --loader 0", "restore ram --loader 4")) == CommandResult {
      exit_code: 3,
      stderr: "shuffle: can't use the image: it isn't a hibernation image\n",
    }
  })
}

// Like an ext4 superblock, it ends with its own CRC-32C.
fn page_with_crc(byte: u8) -> List<u8> {
  record = List.filled(4092, byte)
  concat([record, crc.crc32c(0, record).le_bytes()])
}

// Saves a laptop that uses its first two frames, for these pages.
fn image_of_pages(first: [u8], second: [u8]) -> List<u8> {
  write_file("map", "0-1 used\n2-15 free")
  write_file("ram", concat([first, second, List.filled(14 * 4096, u8(0))]))
  expect run_command("save map ram -o image").exit_code == 0
  bytes_of("image")
}

test "a torn or shuffled image is refused, though its pages carry their own CRC" with scenarios {
  with_image(() => {
    first_save = image_of_pages(page_with_crc(1), page_with_crc(2))
    second_save = image_of_pages(page_with_crc(3), page_with_crc(4))
    torn = concat([second_save[..page_start(1)], first_save[page_start(1)..]])

    // The pages change places, and the image's checksums stay where they were.
    var swapped = copy second_save
    swapped[page_start(0)..][..4096].copy_from(page_with_crc(4))
    swapped[page_start(1)..][..4096].copy_from(page_with_crc(3))
    write_file("image", if each(true, false) { torn } else { swapped })

    planned = run_command("plan image --loader 0")
    refusal = run_command("restore image --loader 0 -o woken")
    expect planned.exit_code == 0
    expect refusal.exit_code == 3 and refusal.stdout == planned.stdout
    expect read_file_bytes("woken") is none
  })
}

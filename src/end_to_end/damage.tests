// Damaged images, as the commands refuse them.
import crc
import server/scenarios { read_file_bytes, run_command, write_file }
import ../main { bytes_of, with_image }

// Like an ext4 superblock, it ends with its own CRC-32C.
fn page_with_crc(byte: u8) -> List<u8> {
  record = List.filled(4092, byte)
  concat([record, crc.crc32c(0, record).le_bytes()])
}

// Saves a laptop that uses its first two frames, for these pages.
fn image_of_pages(first: [u8], second: [u8]) -> List<u8> {
  write_file("map", "0-1 used\n2-15 free")
  write_file("ram", concat([first, second, List.filled(14 * 4096, u8(0))]))
  expect run_command("save map ram -o image").exit_code == 0
  bytes_of("image")
}

test "a torn or shuffled image is refused, though its pages carry their own CRC" with scenarios {
  with_image(() => {
    earlier = image_of_pages(page_with_crc(1), page_with_crc(2))
    later = image_of_pages(page_with_crc(3), page_with_crc(4))
    torn = concat([later[..4132], earlier[4132..]])
    swapped =
      concat([later[..32], page_with_crc(4), later[4128..4132], page_with_crc(3), later[8228..]])
    write_file("image", if each(true, false) { torn } else { swapped })

    planned = run_command("plan image --loader 0")
    refusal = run_command("restore image --loader 0 -o woken")
    expect planned.exit_code == 0
    expect refusal.exit_code == 3 and refusal.stdout == planned.stdout
    expect read_file_bytes("woken") is none
  })
}

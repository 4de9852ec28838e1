// How --out is replaced, and how killed runs' hidden files are removed.
import io
import sim
import server/scenarios { check_all_or_nothing, check_concurrent, run_command, write_file }
import ../main { bytes_of, with_image }
import ../output_file { hash_of_out, leftover }

test "whatever fails, the image is the old one or the new one" with scenarios {
  with_image(() => {
    write_file("map", "0 used\n1-15 free")
    check_all_or_nothing("save map ram -o image")
  })
}

test "whatever fails, a restored dump is the old file or the whole new one" with scenarios {
  with_image(() => {
    write_file("woken", "old")
    check_all_or_nothing("restore image --loader 2-4,10 -o woken")
  })
}

const writing_commands: List<Text> = ["fill map", "save map ram", "restore image --loader 0"]

fn hidden_files() -> List<Text> { io.list_names(".").filter(name => name.starts_with(".")) }

test "wherever a run is killed beside another, the next leaves no hidden file" with scenarios {
  (command, operation) = ("{each(writing_commands)} -o out", each(1..=60))
  with_image(() => {
    // This save stands for the other run.
    io.save_with("out", _ => {
      (_, killed) = sim.pause_at_file_operation(operation, 1m, () => run_command(command), sim.kill)
      expect killed is none or operation < 60  // So no operation is left out.
    })

    next = run_command(command)
    expect next.exit_code == 0 and next.stderr == ""
    expect hidden_files() == []
  })
}

test "removing leftovers never disturbs a run that's still writing" with scenarios {
  command = each(writing_commands)
  with_image(() => {
    write_file(leftover(2), "pages")
    check_concurrent("{command} -o out", "fill map --seed 2 -o out")
  })
}

test "a run that takes a leftover's name while it's being removed isn't disturbed" with scenarios {
  operation = each(1..=40)
  with_image(() => {
    write_file(leftover(2), "pages")
    (paused, saved) = sim.pause_at_file_operation(
      operation,
      1s,
      () => run_command("fill map -o out"),
      _ => {
        // The inner save takes the leftover's name if it can, and outlasts the pause.
        io.save_with("out", _ => io.save_with("out", _ => scenarios.wait(2s)))
      },
    )

    expect saved is none or operation < 40  // So no operation is left out.
    expect paused.exit_code == 0 and hidden_files() == []
  })
}

test "a file that only looks like a leftover is kept" with scenarios {
  lookalikes = [
    "tmp-1-2-3-4",
    "tmp-307101939-3466253858-1133547721-490989572",
    ".partial-tree-of-out",
    ".out.saving~",
    ".out.notes.saving~",
    ".out.0123456789abcdef.saving~",
    ".out.{hash_of_out}-copy.saving~",
    ".out.old.{hash_of_out}.saving~",
    "out.{hash_of_out}.saving~",
    "{leftover(2)}.kept",
    "{leftover(2)}/notes",
    "below/{leftover(2)}",
  ]
  with_image(() => {
    for name in lookalikes { write_file(name, "mine") }
    saved = run_command("save map ram -o out")
    expect saved.exit_code == 0 and saved.stderr == ""
    for name in lookalikes { expect bytes_of(name) == "mine".bytes }
  })
}

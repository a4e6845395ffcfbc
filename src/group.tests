// These tests run whole toys as processes, which share one simulated machine.
import sim
import tasks
import unix
import server/scenarios { HostProcess, becomes_true, start_command, write_file }
import ./keyboard { quit }
import ./main
import ./toys { files }

fn start_in_group() -> HostProcess { start_command("--out group", has_terminal: true) }

fn has_started(toy: HostProcess) -> Bool {
  becomes_true(5s, () => toy.terminal_output().contains("Type a poem."))
}

test "eight toys can start at once, and they leave the folder as it was" with scenarios {
  scenarios.run(main.main, autostart: false, () => {
    write_file("group/poem-001.txt", "hers")
    write_file("group/notes.txt", "notes")
    before = files()

    // By default a toy may be held up for seconds at each file, which is longer than these waits.
    sim.set_max_delay(100ms)
    simulate(only: [], () => {
      for toy in List.filled_by(8, _ => start_in_group()) {
        expect has_started(toy)
        toy.type_text(quit)
        expect toy.wait_for_exit(5s) == 0
      }
    })

    expect files() == before
    next = start_in_group()
    expect has_started(next)
    next.type_text("call{quit}")
    expect next.wait_for_exit(5s) == 0 and files()["group/poem-002.txt"] == "call\n"
  })
}

test "a signal as the toy starts ends it, and leaves no trial file" with scenarios {
  scenarios.run(main.main, autostart: false, () => {
    write_file("group/notes.txt", "notes")
    before = files()
    signal: unix.SignalKind = each(:int, :term, :hup, :quit)
    toy = start_in_group()
    (exit_code, signaled) = sim.pause_at_file_operation(
      each(1..=30),
      1s,
      () => toy.wait_for_exit(10s),
      _ => {
        toy.signal(signal)
        _ = tasks.sleep(100ms)
      },
    )

    if signaled is not none { expect exit_code == Int(signal.exit_code()) }
    expect files() == before
  })
}

// R13: waits stay exact, even on a timer that's late.
import sim
import server/scenarios { start_command, wait }
import ../main

// When the process last woke from a wait.
shared port Woken = LastWake { idle_time }

data LastWake { at: MonotonicTime }

fn LastWake.idle_time(edit self, now: MonotonicTime) -> Duration { now - replace(edit @at, now) }

// Wakes a process as Linux does: late by a thousandth of the time that it was idle, up to 100 ms.
data LinuxTimer {}

LinuxTimer is Timer {
  fn sleep(self, time: Duration) -> Timer.sleep {
    end = Timer.sleep(time)
    if end is :woke {
      idle = Woken.idle_time(Clock.monotonic())
      Timer.block_core(min(Duration.from_ms(idle.ms() / 1000), 100ms))
    }

    end
  }

  fn block_core(self, time: Duration) { Timer.block_core(time) }
}

fn main_on_linux() -> u8 {
  with Woken = LastWake { at: Clock.monotonic() }, Timer = LinuxTimer {} { main.main() }
}

type WaitMs = Int where 2 <= it < 600_000

test "every call and deadline takes just its time, however long that is" (ms: WaitMs)
    with scenarios {
  (short, verdict, operations, line) = each(
    (600_000, 600_000, "coach ann {ms} fail", "lost coach ann"),
    (600_000, 600_000, "bar ann {ms} fail", "retry ann bar"),
    (600_000, 600_000, "bar ann 0 up\nverdict ann {ms} bad", "bad ann 1 100"),
    (600_000, ms, "bar ann 0 up", "retry ann verdict"),
    (ms, 600_000, "", "timeout ann 1 100"),
    (600_000, 600_000, "set loading 600000\nload ann {ms} ready", "loaded 100"),
    (600_000, 600_000, "set loading {ms}", "retry ann load"),
    (600_000, 600_000, "jury {ms} halt", "halted"),
    (600_000, 600_000, "set halt {ms}\njury 0 halt", "resumed"),
  )
  settings = "set final 1\nset short {short}\nset long 600000\nset verdict {verdict}"
  file = "{settings}\nlifter ann 100\n{operations}"

  sim.set_max_delay(0ms)
  scenarios.run(main_on_linux, autostart: false, files: [("s.txt", file)], () => {
    process = start_command("s.txt")
    wait(Duration.from_ms(ms - 1))
    expect not process.stdout().contains(line)
    wait(2ms)
    expect process.stdout().contains(line)
    process.signal(:kill)
  })
}

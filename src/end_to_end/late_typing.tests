// What becomes of the input that a live evening doesn't get to.
import random
import tasks
import server/scenarios { start_command }
import /src/main { with_tool }
import /src/testing/output { screen }

// With seed 7, the clock reads 0:01 at 59.5 s, and "Good night" is up from 67.2 s to 69.2 s.
test "live, what's typed too late for one evening doesn't reach the next card" with scenarios {
  set_time_limit(120s)
  with_tool(() => {
    (time, showing, keys) = each((59.5s, "0:01", "Hetty"), (68s, "Good night", "Una 9\n"))
    process = start_command("--seed 7 --coach 2 --color off", has_terminal: true)
    process.type_text("Una\n")
    _ = tasks.sleep(time)
    expect screen(process).any(line => line.contains(showing))
    process.type_text(keys)
    expect process.wait_for_exit(1m) is none
    expect screen(process)[23].trim() == "Which hen will you coach? Type her name:"
    process.type_text("Olive\n")
    _ = tasks.sleep(500ms)
    expect screen(process)[20].contains("Olive 0 points")
    process.signal(:kill)
  })
}

// The keys come faster than a line a frame, so at the end some are read and some aren't.
test "whatever is typed during a live evening, the next card waits for its own pick"
    with scenarios {
  set_time_limit(120s)
  with_tool(() => {
    var typist = random.new(u64(each(0..3)))
    keys: List<Text> = ["\n", "\n\n\n", "Olive\n", "Una 9\n", "Wilma", "9", ";", " ", "é"]
    process = start_command("--seed 7 --coach 2 --color off", has_terminal: true)
    process.type_text("Una\n")
    _ = tasks.sleep(55s)
    while not process.terminal_output().last_bytes(5000).contains("Top Hen: ") {
      for key in typist.sample(keys, 5) { process.type_text(key) }
      _ = tasks.sleep(Duration.from_ms(typist.between(20, 200)))
    }

    expect process.wait_for_exit(1m) is none
    expect screen(process)[23].trim() == "Which hen will you coach? Type her name:"
    process.type_text("Olive\n")
    _ = tasks.sleep(500ms)
    expect screen(process)[20].contains("Olive 0 points")
    process.signal(:kill)
  })
}

// The first evening takes a line in each of its 1,007 frames.
test "piped lines that a live evening didn't get to are kept for the next card" with scenarios {
  set_time_limit(120s)
  with_tool(() => {
    process = start_command(
      "--seed 7 --coach 2 --color off",
      piped_input: "Una\n{"\n".repeat(1007)}Olive\n",
      has_terminal: true,
    )

    _ = tasks.sleep(72s)
    expect screen(process)[20].contains("Olive 0 points")
    process.signal(:kill)
  })
}

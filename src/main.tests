// These tests run the real main on a simulated machine.
import server/scenarios { CommandResult, becomes_true, run_command, start_command }

fn with_tool(scene: fn()) { scenarios.run(main, autostart: false, scene) }

test "a seed repeats a game, which ends with the tally" with scenarios {
  with_tool(() => {
    played = run_command("--seed 7 --suppers 1", input: "1\n1\n1\n\n")
    expect played.exit_code == 0 and played.stdout.contains("Spoonfuls in all:")
    expect run_command("--seed 7 --suppers 1", input: "1\r\n1\r\n1\r\n\r\n") == played
    expect run_command("--seed 8 --suppers 1", input: "1\n1\n1\n\n") != played
  })
}

test "quitting or ending the input leaves the game, and gives its seed" with scenarios {
  with_tool(() => {
    played = run_command("--seed 7", input: each("quit\n1\n", ""))
    expect played.exit_code == 0 and not played.stdout.contains("You add")
    expect played.stdout.ends_with("use --seed 7.\n")
  })
}

test "a game needs a supper" with scenarios {
  with_tool(() => {
    refused = run_command("--suppers 0")
    expect refused.exit_code == 2 and refused.stderr.contains("has to be at least 1")
    expect refused.stdout == "" and refused.stderr.contains("suppers")
  })
}

test "a game has five suppers, or as many as are asked for" with scenarios {
  with_tool(() => {
    (options, count) = each(("", 5), ("--suppers 2", 2))
    played = run_command(options, input: "1\n1\n1\n\n".repeat(6))
    expect played.stdout.count("Supper is served") == count
    expect played.stdout.count("Spoonfuls in all:") == 1
  })
}

test "a whole game of five suppers can be won" with scenarios {
  with_tool(() => {
    played = run_command(
      "--seed 27",
      input: "bacon\npotato\nleek\n\nbeans\nfish\nleek\n\n"
        + "onion\nbasil\ncarrot\n\nlemon\nonion\ntomato\n\nbacon\npotato\nbeans\n\n",
    )
    expect played.exit_code == 0 and played.stdout.ends_with("""
      Spoonfuls in all:
        1.  You    84 19/30
        2.  Bram   79 23/60
        3.  Magda  74 53/60
        4.  Otto   74 23/60
        5.  Fenna  68 43/60

      You win, and carry the stone home!
      To be dealt these cards again, use --seed 27.

      """)
  })
}

test "the seed that's given at the end deals the same game again" with scenarios {
  with_tool(() => {
    moves = "1\n1\n1\n\n1\n"
    played = run_command("", input: moves)
    (_, some(ending)) = played.stdout.cut_text("use --seed ") else panic("no seed was given")
    expect run_command("--seed {ending.trim_suffix(".\n")}", input: moves) == played
  })
}

const tally_of_seed_5: Text = """
  Press Enter for the final tally, or ask why, as in "why magda".

  Spoonfuls in all:
    1.  Otto   25
    2.  Bram   19 5/6
    3.  Magda  13 2/3
    4.  You    13 1/3
    5.  Fenna  12 1/6

  Otto wins, and carries the stone home.
  To be dealt these cards again, use --seed 5.

  """

test "leaving after the last supper shows the tally" with scenarios {
  with_tool(() => {
    ending = each("\n", "quit\n", "q\n", "", "why bram\n", "offer\nturnip\n\n")
    played = run_command("--seed 5 --suppers 1", input: "potato\ntomato\nbeans\n{ending}")
    expect played.exit_code == 0 and played.stdout.ends_with(tally_of_seed_5)
  })
}

test "Ctrl-C after the last supper prints no tally" with scenarios {
  with_tool(() => {
    playing = start_command("--seed 5 --suppers 1", has_terminal: true)
    playing.type_text("potato\ntomato\nbeans\n")
    expect becomes_true(1s, () => playing.terminal_output().contains("for the final tally"))
    shown = playing.terminal_output()
    playing.signal(:int)
    expect playing.wait_for_exit(1s) == 130
    expect playing.terminal_output() == shown
  })
}

test "leaving after an earlier supper names no winner" with scenarios {
  with_tool(() => {
    played = run_command("--seed 5 --suppers 2", input: "potato\ntomato\nbeans\nquit\n")
    expect played.exit_code == 0 and played.stdout.ends_with("""
      Press Enter for the next supper, or ask why, as in "why magda".
      You leave the stone for the next traveler.
      To be dealt these cards again, use --seed 5.

      """)
  })
}

type FewSuppers = Int where 1 <= it <= 3

// Neither these lines nor their replies bring the end of a game any nearer.
table Aside | line: Str {
  nothing   | ""
  look      | "look\n"
  why       | "why otto\n"
  offer     | "offer\n"
  unknown   | "turnip\n"
}

test "the tally is shown once if every supper was played, and never otherwise, however one leaves" (
  seed: Int,
  supper_count: FewSuppers,
  aside: Aside,
) with scenarios {
  with_tool(() => {
    options = "--seed={seed} --suppers {supper_count}"
    seed_line = "To be dealt these cards again, use --seed {seed}.\n"
    moves = "1\n1\n1\n\n".repeat(supper_count).lines().map(move => "{aside.line}{move}\n")

    // The player leaves in place of one of these moves. The last is the line that asks for the
    // tally.
    for played in 0..moves.size {
      is_finished = played == moves.size - 1
      input = moves[..played].join("") + aside.line
      ended = run_command(options, input)
      expect ended.exit_code == 0 and ended.stdout.ends_with(seed_line)
      expect ended.stdout.count("Spoonfuls in all:") == if is_finished { 1 } else { 0 }
      verdicts = ended.stdout.count("the stone home") + ended.stdout.count("share the stone")
      expect verdicts == if is_finished { 1 } else { 0 }

      shown = ended.stdout.trim_suffix(seed_line)
      farewell = if is_finished { "" } else { "You leave the stone for the next traveler.\n" }
      last_lines: List<Text> = if is_finished { ["quit", " Q", ""] } else { ["quit", " Q"] }
      for line in last_lines {
        expect run_command(options, input: "{input}{line}\n\nquit\n")
          == CommandResult { stdout: "{shown}{farewell}{seed_line}" }
      }
    }
  })
}

test "a game of six suppers numbers each, and prints the game's replies and no more"
    with scenarios {
  with_tool(() => {
    moves = "pass\npass\npass\n\n".repeat(6)
    printed = run_command("--seed 5 --suppers 6", input: moves).stdout
    expect printed.lines().filter(line => line.contains("====")).map(line => "{line}")
      == List.filled_by(6, at => "===== Supper {at + 1} of 6 =====")

    var session = Game.new(5, 6)
    var replies = session.begin()
    for move in moves.lines() { replies.add(session.respond(move)) }
    expect printed == "{replies}To be dealt these cards again, use --seed 5.\n"
    expect replies.ends_with("""
      Spoonfuls in all:
        1.  Bram   118 5/6
        2.  Magda  104 1/3
        3.  Fenna  98
        4.  Otto   87 5/6
        5.  You    0

      Bram wins, and carries the stone home.

      """)
  })
}

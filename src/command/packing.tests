// The `pack` command, and the files that it may replace.
import server/scenarios { CommandResult, run_command }
import ../main { circular, with_tool }

test "packed rules give the same solutions as their text" with scenarios {
  with_tool(() => {
    expect run_command("pack --rules circular --out packed") == CommandResult {}
    expect run_command("solve --grade 9 --rules packed", input: "2(x + 1)")
      == run_command("solve --grade 9 --rules circular", input: "2(x + 1)")
    expect run_command("rules --rules packed") == CommandResult { stdout: circular }

    expect run_command("pack --rules circular --out ./circular").exit_code == 2
    expect scenarios.read_file("circular") == circular
  })
}

test "pack leaves the teacher's rules alone when --rules is forgotten" with scenarios {
  mine = "times tables (grades 3+): ab -> [ab] if a >= 0, a <= 10, b >= 0, b <= 10\n"
  stderr = "algebra: mine.rules: --out would overwrite a file that pack didn't write\n"
  with_tool(() => {
    scenarios.write_file("mine.rules", mine)
    expect run_command("pack --out mine.rules") == CommandResult { exit_code: 2, stderr }
    expect scenarios.read_file("mine.rules") == mine
  })
}

test "whatever it packs, pack replaces no text but an empty file" (text: Text) with scenarios {
  with_tool(() => {
    for rules in ["", "--rules circular", "--rules mistaken", "--rules out"] {
      scenarios.write_file("out", text)
      outcome = run_command("pack {rules} --out out")
      if not text.is_empty() {
        expect (rules, outcome.exit_code, scenarios.read_file("out")) == (rules, 2, text)
        expect outcome.stderr.contains("--out")
      } else if rules is "" | "--rules circular" {
        expect outcome == CommandResult {}
      }
    }
  })
}

test "pack replaces a file of its own, even a damaged one, and no other bytes" with scenarios {
  with_tool(() => {
    expect run_command("pack --rules fractions --out out") == CommandResult {}
    packed = scenarios.read_file_bytes("out") else panic("it was just written")
    (contents, is_replaced): (List<u8>, Bool) = each(
      (packed, true),
      (packed[..packed.size - 1], true),
      (packed[..3], false),
      (concat(["# Mine\n", packed]), false),
      (concat([packed[..1], "PNG"]), false),
      ([0xff, 0xfe, '#', 0], false),
    )
    scenarios.write_file("out", contents)
    outcome = run_command("pack --rules circular --out out")
    if is_replaced {
      expect outcome == CommandResult {}
      expect run_command("rules --rules out") == CommandResult { stdout: circular }
    } else {
      expect (outcome.exit_code, scenarios.read_file_bytes("out")) == (2, contents)
    }
  })
}

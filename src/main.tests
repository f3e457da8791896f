// These tests run the real main on a simulated machine.
import server/scenarios { CommandResult, run_command, write_file }

fn with_tool(scene: fn()) {
  scenarios.run(main, autostart: false, files: [("good.py", "def f(a):\n    return a\n")], scene)
}

test "a clean file prints nothing" with scenarios {
  with_tool(() => { expect run_command("good.py") == CommandResult {} })
}

test "a file that can't be checked never passes" with scenarios {
  with_tool(() => {
    write_file("broken.py", "a = 1\ndef f(:\n")
    expect run_command("broken.py good.py")
      == CommandResult { exit_code: 2, stderr: "unset-paths: broken.py:2: invalid syntax\n" }
    expect run_command("gone.py")
      == CommandResult { exit_code: 2, stderr: "unset-paths: gone.py: no such file or folder\n" }
    expect run_command("").exit_code == 2
  })
}

test "a doubtful read is reported" with scenarios {
  with_tool(() => {
    write_file("bad.py", "def f():\n    return 'é', x\n    x = 1\n")
    expect run_command("bad.py good.py")
      == CommandResult { exit_code: 1, stdout: "bad.py:2:17: 'x' is certainly unset in f\n" }
    expect run_command("gone.py bad.py").exit_code == 2
  })
}

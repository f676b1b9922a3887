// These tests run the real main on a simulated machine.
import server/scenarios { CommandResult, run_command, write_file }

fn with_tool(scene: fn()) {
  scenarios.run(
    main,
    autostart: false,
    files: [
      ("ann", "(define (f xs)\n  (g (car xs)))\n"),
      ("bo", "; mine\r\n(define (f ys) (g (car\r\n  ys)))"),
      ("cy", "(define (f n zs)\n  (let ((m 1))\n    (+ (car zs) (car n) (car top))))"),
      ("di", "(define (f xs) xs)"),
      ("broken", "(define (f xs)\n  (let ((y)) (car xs)))"),
    ],
    scene,
  )
}

test "the largest group is first, and ties keep their order" with scenarios {
  with_tool(() => {
    expect run_command("groups di ann cy bo") == CommandResult {
      stdout: """
        4 submissions in 3 groups

        Group 1: 2 submissions
          ann
          bo

        Group 2: 1 submission
          di

        Group 3: 1 submission
          cy

        """,
    }
  })
}

test "a broken or missing file is reported, and changes nothing for the others" with scenarios {
  with_tool(() => {
    expect run_command("groups ann broken gone bo") == CommandResult {
      exit_code: 1,
      stdout: run_command("groups ann bo").stdout,
      stderr: "shapes: left out broken:2:9: expected a list of bindings, each as (NAME VALUE), "
        + "and then a body\nshapes: left out gone: no such file or folder\n",
    }

    expect run_command("groups gone").stdout == "0 submissions in 0 groups\n"
  })
}

test "a file that's named twice counts once" with scenarios {
  with_tool(() => {
    expect run_command("groups ann bo ann") == run_command("groups ann bo")
  })
}

test "a byte-order mark isn't code" with scenarios {
  with_tool(() => {
    write_file("ed", "\u{feff}(define (f x) x)")
    expect run_command("groups di ed").stdout.starts_with("2 submissions in 1 group\n")
  })
}

test "it needs a command and a file" with scenarios {
  with_tool(() => {
    expect run_command("").exit_code == 2
    expect run_command("groups").exit_code == 2
    expect run_command("--help").stdout.contains("usage")
  })
}

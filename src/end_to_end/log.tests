// What `log` prints.
import server/scenarios { CommandResult, run_command, write_file }
import ../main { expect_refusal, outputs, with_tool }
import ./scenes { school, two_wells }

fn expect_log(text: Str, log: Str) {
  with_tool(() => {
    write_file("wells", text)
    expect run_command("log {each("wells", "-")}", input: text)
      == CommandResult { stdout: "{log}\n" }
  })
}

test "log prints each well in order of name, and runs on past its bottom" with scenarios {
  expect_log(two_wells, """
    well harbor
      0.00 5.00 (top)
      4.80 0.20 water_table
      21.00 -16.00 salt
      31.00 -26.00 clay
      50.00 -45.00 (bottom)
    well village
      0.00 12.00 (top)
      2.00 10.00 land
      11.20 0.80 water_table
      26.00 -14.00 clay
      36.00 -24.00 (bottom)
      52.00 -40.00 salt
    """)
}

test "log prints nothing for a scene without wells" with scenarios {
  with_tool(() => { expect run_command("log scene") == CommandResult {} })
}

test "a well crosses a mesh once at a shared corner or edge, and on its rim" with scenarios {
  text = """
    frame 612000 5351000 -20 612100 5351100 0
    material casing #202020 100%
    material clay #f07820 30%
    triangle clay 612050.1 5351050.1 -5  612050.1 5351000.1 -10  612080.4 5351050.1 -8
    triangle clay 612050.1 5351050.1 -5  612050.1 5351100.1 -10  612080.4 5351050.1 -8
    triangle clay 612050.1 5351050.1 -5  612050.1 5351100.1 -10  612019.8 5351050.1 -12
    triangle clay 612050.1 5351050.1 -5  612050.1 5351000.1 -10  612019.8 5351050.1 -12
    well shared_corner casing 612050.1 5351050.1 0 -20 1
    well shared_edge casing 612060.2 5351050.1 0 -20 1
    well rim casing 612053.13 5351005.1 0 -20 1
    well rim_corner casing 612019.8 5351050.1 0 -20 1
    well outside casing 612053.131 5351005.1 0 -20 1
    """

  expect_log(text, """
    well outside
      0.00 0.00 (top)
      20.00 -20.00 (bottom)
    well rim
      0.00 0.00 (top)
      9.80 -9.80 clay
      20.00 -20.00 (bottom)
    well rim_corner
      0.00 0.00 (top)
      12.00 -12.00 clay
      20.00 -20.00 (bottom)
    well shared_corner
      0.00 0.00 (top)
      5.00 -5.00 clay
      20.00 -20.00 (bottom)
    well shared_edge
      0.00 0.00 (top)
      6.00 -6.00 clay
      20.00 -20.00 (bottom)
    """)
}

test "heights are rounded before rows are chosen, merged and ordered" with scenarios {
  text = """
    frame 0 0 -10 10 10 5
    material casing #202020 100%
    material sand #d8c090 20%
    material clay #f07820 30%
    material Tuff #806040 30%
    well w casing 2 2 1.005 -8.004 0.2
    triangle clay 0 0 1.015  10 0 1.015  0 10 1.015
    triangle sand 0 0 1.014  10 0 1.014  0 10 1.014
    triangle sand 0 0 -0.005  10 0 -0.005  0 10 -0.005
    triangle sand 0 0 -2.999  10 0 -2.999  0 10 -2.999
    triangle clay 0 0 -3  10 0 -3  0 10 -3
    triangle clay 0 0 -3.004  10 0 -3.004  0 10 -3.004
    triangle Tuff 0 0 -3.001  10 0 -3.001  0 10 -3.001
    triangle sand 0 0 -4  4 4 -4.25  4 0 -7
    triangle sand 0 0 -4  4 4 -4.25  0 4 -1
    triangle clay 0 0 -8.005  10 0 -8.005  0 10 -8.005
    triangle Tuff 0 0 -8.006  10 0 -8.006  0 10 -8.006
    """

  expect_log(text, """
    well w
      0.00 1.01 (top)
      0.00 1.01 sand
      1.01 0.00 sand
      4.01 -3.00 Tuff
      4.01 -3.00 clay
      4.01 -3.00 sand
      5.13 -4.12 sand
      9.01 -8.00 clay
      9.01 -8.00 (bottom)
      9.02 -8.01 Tuff
    """)
}

test "the frame, exaggeration, opacity, walls and other wells change no log" with scenarios {
  text = """
    frame 500 500 0 600 600 10
    exaggerate 9
    material casing #202020 100%
    material off #ffffff 0%
    material basalt #48423e 100%
    material pocket #00d0f0 40%
    material dike #803030 50%
    triangle off 0 0 -1  10 0 -1  0 10 -1
    triangle basalt 0 0 -2  10 0 -2  0 10 -2
    triangle pocket 0 0 -6  10 0 -6  0 10 -1
    triangle pocket 0 0 -6  10 0 -6  0 10 -11
    triangle dike 0 0 0  10 10 0  5 5 -30
    well w2 casing 2 2 0 -6 0.5
    well w10 off 2 2 -3 -9 0.5
    """

  expect_log(text, """
    well w10
      0.00 -3.00 (top)
      2.00 -5.00 pocket
      4.00 -7.00 pocket
      6.00 -9.00 (bottom)
    well w2
      0.00 0.00 (top)
      1.00 -1.00 off
      2.00 -2.00 basalt
      5.00 -5.00 pocket
      6.00 -6.00 (bottom)
      7.00 -7.00 pocket
    """)
}

test "a spreadsheet's scene is logged, with its numbers rounded to thousandths first"
    with scenarios {
  lines = [
    "\u{feff}# From a spreadsheet",
    "well\tschool\tcasing\t2\t2\t1.2e1\t-5\t0.1",
    "triangle\twater\t0\t0\t1.0046\t10\t0\t1.0046\t0\t10\t1.0046",
    "",
    "material\twater\t#00d0f0\t40%",
    "material\tcasing\t#202020\t100%",
    "frame\t0\t0\t-10\t10\t10\t20",
  ]

  expect_log(
    "{lines.join("\r\n")}\r\n",
    """
      well school
        0.00 12.00 (top)
        10.99 1.01 water
        17.00 -5.00 (bottom)
      """,
  )
}

test "log and draw refuse the same scenes, in the same words" with scenarios {
  with_tool(() => {
    (verb, options) = each(("log", ""), ("draw", outputs))
    expect_refusal(run_command("{verb} x {options}"), 2, "\"x\": no such file or folder")
    expect_refusal(run_command("{verb} - {options}"), 1, "the scene has no frame line")

    twice = run_command(
      "{verb} - {options}",
      input: "{school} 2 2 0 -5 1\nwell school casing 7 7 0 -8 1\n",
    )
    expect_refusal(twice, 1, "line 4: an earlier well already has that name")

    flat = run_command("{verb} - {options}", input: "{school} 2 2 -5 -5 1\n")
    expect_refusal(flat, 1, "line 3: the well's bottom must be below its top")
  })
}

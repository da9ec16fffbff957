const example = """
  # A triangle may come before its material.
  triangle água 0 0 -1.5  1e2 0 0  0 +7 .5

  frame 0 -1 -2 100 10 3
  material água #20C0ff 40%
  exaggerate 2.5
  background #000010
  """

test "every kind of line" {
  corners = [vec3(0.0, 0.0, -1.5), vec3(100.0, 0.0, 0.0), vec3(0.0, 7.0, 0.5)]
  expect parse(example) == Scene {
    frame: Frame { low: vec3(0.0, -1.0, -2.0), high: vec3(100.0, 10.0, 3.0) },
    exaggeration: 2.5,
    background: 0x10,
    faces: [Face { corners, paint: fragment.paint(0x20c0ff, 102), line: 2 }],
  }
}

test "tabs, indents, CR LF and a byte-order mark are accepted" {
  expect parse("\u{feff}" + example.replace(" ", "\t").replace("\n", "\r\n ")) == parse(example)
}

expect parse("frame 0 0 0 1 1 1").exaggeration == 1.0
expect parse("frame 0 0 0 1 1 1").background == 0xffffff
expect parse("") fails :no_frame

test "a bad line is refused, with its number" {
  cases: List<(Str, Problem)> = [
    ("well 1 2", :unknown_line),
    ("frame 0 0 0 1 1", :bad_frame),
    ("frame 0 0 1 1 1 1", :empty_frame),
    ("frame 0 0 0 1 1 1", :repeated),
    ("exaggerate 0", :bad_exaggeration),
    ("exaggerate 2", :repeated),
    ("background #fff", :bad_background),
    ("background #ffffff", :repeated),
    ("material", :bad_material),
    ("material clay #804000 50", :bad_material),
    ("material clay #804000 101%", :bad_material),
    ("material clay #80400g 50%", :bad_material),
    ("material água #804000 50%", :repeated),
    ("triangle clay 0 0 0 1 0 0 0 1 0", :unknown_material),
    ("triangle água 0 0 0 1 0 0 0 1", :bad_triangle),
    ("triangle água 0 0 0 1 0 0 0 1 0 0", :bad_triangle),
    ("triangle água 0 0 0 1 0 0 0 1 NaN", :bad_triangle),
    ("triangle água 0 0 0 1 0 0 0 1 1e999", :bad_triangle),
  ]
  for (line, expected) in cases {
    _ = parse("{example}\n{line}") catch invalid {
      expect invalid == :at_line(8, expected)
      continue
    }

    panic("accepted {line}")
  }
}

test "a damaged scene is read or refused, without a panic" (position: u16, new_byte: u8?) {
  var text = copy example.bytes
  at = Int(position) % text.size
  if new_byte is some(byte) { text[at] = byte } else { text.truncate(at) }
  _ = parse(text) catch _ { return }
}

const example = """
  # A triangle may come before its material.
  triangle água 0 0 -1.5  1e2 0 0  0 +7 .5

  frame 0 -1 -2 100 10 3
  material água #20C0ff 40%
  exaggerate 2.5
  background #000010
  well école água 3 4.5 12 -24 0.25
  """

test "every kind of line" {
  corners = [vec3(0.0, 0.0, -1.5), vec3(100.0, 0.0, 0.0), vec3(0.0, 7.0, 0.5)]
  paint = fragment.paint(0x20c0ff, 102)
  expect parse(example) == Scene {
    frame: Frame { low: vec3(0.0, -1.0, -2.0), high: vec3(100.0, 10.0, 3.0) },
    exaggeration: 2.5,
    background: 0x10,
    materials: [Material { name: "água".bytes, paint }],
    faces: [Face { corners, material: 0, paint, line: 2 }],
    wells: [
      Well {
        name: "école".bytes,
        material: 0,
        x: 3.0,
        y: 4.5,
        top: 12.0,
        bottom: -24.0,
        radius: 0.25,
        line: 8,
      },
    ],
  }
}

test "tabs, indents, CR LF and a byte-order mark are accepted" {
  expect parse("\u{feff}" + example.replace(" ", "\t").replace("\n", "\r\n ")) == parse(example)
}

expect parse("frame 0 0 0 1 1 1").exaggeration == 1.0
expect parse("frame 0 0 0 1 1 1").background == 0xffffff
expect parse("") fails :no_frame

test "a bad line is refused, with its number" {
  cases: List<(Str, Problem)> = [
    ("spring 1 2", :unknown_line),
    ("frame 0 0 0 1 1", :bad_frame),
    ("frame 0 0 1 1 1 1", :empty_frame),
    ("frame 0 0 0 1 1 1", :repeated),
    ("exaggerate 0", :bad_exaggeration),
    ("exaggerate 2", :repeated),
    ("background #fff", :bad_background),
    ("background #ffffff", :repeated),
    ("material", :bad_material),
    ("material clay #804000 50", :bad_material),
    ("material clay #804000 101%", :bad_material),
    ("material clay #80400g 50%", :bad_material),
    ("material água #804000 50%", :repeated),
    ("triangle clay 0 0 0 1 0 0 0 1 0", :unknown_material),
    ("triangle água 0 0 0 1 0 0 0 1", :bad_triangle),
    ("triangle água 0 0 0 1 0 0 0 1 0 0", :bad_triangle),
    ("triangle água 0 0 0 1 0 0 0 1 NaN", :bad_triangle),
    ("triangle água 0 0 0 1 0 0 0 1 1e999", :bad_triangle),
    ("triangle água 0 0 0 1 0 0 0 1 -1000000000.001", :too_large),
    ("well", :bad_well),
    ("well 1 2", :bad_well),
    ("well água 0 0 1 0 1", :bad_well),
    ("well farm água 0 0 1 0", :bad_well),
    ("well farm água 0 0 1 0 1 1", :bad_well),
    ("well farm água 0 NaN 1 0 1", :bad_well),
    ("well farm clay 0 0 1 0 1", :unknown_material),
    ("well école água 0 0 1 0 1", :repeated_well),
    ("well farm água 0 0 1 1 1", :bottom_too_high),
    ("well farm água 0 0 1 2 1", :bottom_too_high),
    ("well farm água 0 0 1 0 0", :bad_radius),
    ("well farm água 0 0 1 0 -1", :bad_radius),
    ("well farm água -1000000000.001 0 1 0 1", :too_large),
    ("well farm água 0 0 1 0 1000000000.001", :too_large),
  ]
  for (line, expected) in cases {
    _ = parse("{example}\n{line}") catch invalid {
      expect invalid == :at_line(9, expected)
      continue
    }

    panic("accepted {line}")
  }
}

test "only a well's or triangle's number is limited, and only in a scene with wells" {
  header = "frame 0 0 0 1e12 1e12 1e12\nexaggerate 1e12\nmaterial m #000000 0%"
  (far, well) = ("triangle m 0 0 0  1 0 0  0 2e9 0", "well m m -1e9 1e9 1e9 -1e9 1e9")
  expect parse("{header}\n{far}").faces.size == 1
  expect parse("{header}\n{well}\ntriangle m 0 0 0  1 0 0  -1e9 1e9 0").wells.size == 1
  expect parse("{header}\n{far}\n{well}") fails :at_line(4, :too_large)
}

test "materials and wells are put in byte order, and keep their links" {
  var text = "frame 0 0 0 1 1 1\n"
  for at, name in ["é", "b2", "b10", "Z"] {
    text.add("well {name} {name} 0 0 1 0 1\ntriangle {name} 0 0 0  1 0 0  0 1 0\n")
    text.add("material {name} #00000{at} 100%\n")
  }

  parsed = parse(text)
  expect parsed.materials.map(material => material.name.utf8_lossy()) == ["Z", "b10", "b2", "é"]
  expect parsed.wells.map(well => well.name.utf8_lossy()) == ["Z", "b10", "b2", "é"]
  expect parsed.wells.map(well => well.material) == [0, 1, 2, 3]
  expect parsed.faces.map(face => (face.material, face.paint.color()))
    == [(3, 0), (2, 1), (1, 2), (0, 3)]
}

test "a damaged scene is read or refused, without a panic" (position: u16, new_byte: u8?) {
  var text = copy example.bytes
  at = Int(position) % text.size
  if new_byte is some(byte) { text[at] = byte } else { text.truncate(at) }
  _ = parse(text) catch _ { return }
}

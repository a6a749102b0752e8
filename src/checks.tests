import ./samples { deuteranopia, hex }

const table_json = `
  {
    "ink": "#000", "page": "#fff", "gray": "#767676", "shade": "#00000080", "glass": "#ffffff80",
    "red": "#d32f2f", "green": "#388e3c"
  }
  `

fn sample_of(check_json: Str) -> Sample {
  json.decode<Check>(check_json).sample(json.decode<ColorTable>(table_json))
}

fn is_passed(check_json: Str, visions: Visions = Map()) -> Bool {
  json.decode<Check>(check_json).passes(json.decode<ColorTable>(table_json), visions)
}

test "a limit is met exactly, and not a hundredth above" {
  expect is_passed(`{"kind": "contrast", "text": "gray", "on": ["page"], "min": 4.54}`)
  expect not is_passed(`{"kind": "contrast", "text": "gray", "on": ["page"], "min": 4.55}`)
}

test "a check has to hold with every vision, including typical" {
  signals = `{"kind": "difference", "colors": ["red", "green"], "min": 10}`
  expect is_passed(signals)
  expect not is_passed(signals, Map.of_pairs([("same", vision.typical), ("deutan", deuteranopia)]))

  darker: Matrix = [[0.1, 0.0, 0.0], [0.0, 0.1, 0.0], [0.0, 0.0, 0.1]]
  brighter: Matrix = [[3.0, 0.0, 0.0], [0.0, 3.0, 0.0], [0.0, 0.0, 3.0]]
  expect not is_passed(
    `{"kind": "contrast", "text": "ink", "on": ["gray"], "min": 7}`,
    Map.of_pairs([("other", each(darker, brighter))]),
  )
}

test "translucent colors are measured on all that's behind them" {
  expect sample_of(`{"kind": "contrast", "text": "glass", "on": ["shade", "page"], "min": 3}`)
    == :pair(hex("#bfbfbf"), hex("#7f7f7f"))
  expect sample_of(
    `{"kind": "difference", "colors": ["shade", "glass"], "on": ["shade", "page"], "min": 3}`
  ) == :pair(hex("#3f3f3f"), hex("#bfbfbf"))
}

test "a check that can't be measured isn't passed" {
  (check_json, found) = each(
    (`{"kind": "contrast", "text": "link", "on": ["page"], "min": 1}`, Sample.missing("link")),
    (`{"kind": "contrast", "text": "ink", "on": ["page", "sky"], "min": 1}`, :missing("sky")),
    (`{"kind": "contrast", "text": "ink", "on": ["glass"], "min": 1}`, :translucent("glass")),
    (`{"kind": "difference", "colors": ["ink", "sky"], "min": 1}`, :missing("sky")),
    (`{"kind": "difference", "colors": ["shade", "page"], "min": 1}`, :translucent("shade")),
  )

  expect sample_of(check_json) == found
  expect not is_passed(check_json)
}

test "a check that makes no sense can't be read" {
  check_json = each(
    `{"kind": "contrast", "text": "ink", "on": [], "min": 3}`,
    `{"kind": "contrast", "text": "ink", "on": ["page"], "min": 45}`,
    `{"kind": "contrast", "text": "ink", "on": ["page"], "min": 4.499}`,
    `{"kind": "difference", "colors": ["ink"], "min": 3}`,
    `{"kind": "difference", "colors": ["ink", "page"], "min": 0}`,
  )

  expect json.try_decode<Check>(check_json) is none
}

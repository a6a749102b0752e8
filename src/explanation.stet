// Describes one failed check, in words and numbers.
import json { Json }
import ./checks { Check }
import ./color { Color }
import ./color_words
import ./review { Review, Trial }
import ./vision { Matrix, Score, seen_with }

// `seen_as` has the two colors as they look with that vision.
pub data Measurement is Json { vision: Text, measured: Score, passes: Bool, seen_as: [Color; 2] }

// `measurements` is empty if the check couldn't be measured.
pub data Explanation is Json { message: Text, min: Score, measurements: List<Measurement> = [] }

pub fn explain(review: Review, trial: Trial) -> Explanation {
  wanted = review.design.checks[trial.check]
  unmeasured = "In {trial.theme}, the check {trial.check} can't be measured, because"
  match wanted.sample(review.tables[trial.theme]) {
    :missing(name) => Explanation {
      message: "{unmeasured} the theme has no color named {name}.",
      min: wanted.min(),
    }
    :translucent(name) => Explanation {
      message: "{unmeasured} {name} is translucent and has nothing opaque behind it.",
      min: wanted.min(),
    }
    :pair(a, b) => {
      measurements = [measurement(wanted, vision.typical_name, vision.typical, a, b)]
        + review.design.visions.map((name, matrix) => measurement(wanted, name, matrix, a, b))
      message = "In {trial.theme}, {complaint(wanted, a, b)} {shortfalls(measurements)}, "
        + "and needs to be at least {wanted.min()}."
      Explanation { message, min: wanted.min(), measurements }
    }
  }
}

fn measurement(wanted: Check, name: Str, matrix: Matrix, a: Color, b: Color) -> Measurement {
  measured = wanted.measure(matrix, a, b)
  Measurement {
    vision: name,
    measured,
    passes: measured >= wanted.min(),
    seen_as: [seen_with(matrix, a), seen_with(matrix, b)],
  }
}

// The colors are given as they're painted, with their layers behind them.
fn complaint(wanted: Check, a: Color, b: Color) -> Text {
  [first_name, second_name] = wanted.subjects()
  first = "{first_name} ({a}, {color_words.describe(a)})"
  second = "{second_name} ({b}, {color_words.describe(b)})"
  match wanted {
    :contrast(_) => "{first} is too hard to read on {second}. The contrast is"
    :difference(_) => "{first} looks too much like {second}. The difference is"
  }
}

fn shortfalls(measurements: [Measurement]) -> Text {
  measurements
    .filter(it => not it.passes)
    .map(it => {
      seer = if it.vision == vision.typical_name { "typical vision" } else { it.vision[..] }
      "{it.measured} with {seer}"
    })
    .join(" and ")
}

// Draws the ship as far as it has been built.
import ./jobs { Job }

// A layer appears when its job is done, and goes when `until` is. Its spaces are transparent.
data Layer { job: Job, until: Job? = none, top: Size, rows: List<Text> }

const layers: List<Layer> = [
  Layer {
    job: :keel,
    until: :launch,
    top: 11,
    rows: [`        =========================`, `          /\       /\       /\`],
  },
  Layer {
    job: :ribs,
    until: :nails,
    top: 8,
    rows: [
      `     |    |    |    |    |    |     /`,
      `     |    |    |    |    |    |    /`,
      `      \    \    \   |   /    /    /`,
      `       \                         /`,
    ],
  },
  Layer {
    job: :nails,
    top: 7,
    rows: [
      `      _____                       ___/`,
      `     |     \_____________________/  /`,
      `     |_____________________________/`,
      `      \___________________________/`,
      `       \                         /`,
    ],
  },
  Layer { job: :mast, top: 0, rows: List.filled(9, `                    |`) },
  Layer {
    job: :sail,
    top: 1,
    rows: [
      `                   / \`,
      `                 /    \`,
      `               /       \`,
      `             /          \`,
      `           /             \`,
      `         /__________ _____\`,
    ],
  },
  Layer { job: :night, top: 6, rows: [`     (*)`] },
  Layer { job: :rudder, top: 9, rows: [`    /`, `   /`, `  /____`] },
  Layer {
    job: :launch,
    top: 0,
    rows: [
      `                     >>>`,
      `                               v`,
      `     v                            v`,
    ],
  },
  Layer {
    job: :launch,
    top: 11,
    rows: [
      `~~~~~~~~~~~~~~~~~~~~~~~~~~~~~~~~~~~~~~~~~~`,
      `   ~~~      ~~~~      ~~~      ~~~~    ~`,
    ],
  },
]

const height = 13
const width = 42

pub fn is_changed_by(job: Job) -> Bool { layers.any(layer => layer.job == job) }

// Returns no rows if nothing has been built.
pub fn draw(jobs_done: Size) -> List<Text> {
  var canvas = List.filled(height, List.filled(width, u8(' ')))
  for layer in layers {
    is_gone = layer.until is some(job) and Int(job) < jobs_done
    if Int(layer.job) >= jobs_done or is_gone { continue }
    for y, row in layer.rows {
      for x, mark in row.bytes {
        if mark != ' ' { canvas[layer.top + y][x] = mark }
      }
    }
  }

  canvas.map(row => row.trim_end().utf8_lossy()).filter(row => not row.is_empty())
}

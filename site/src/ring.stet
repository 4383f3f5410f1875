// Draws the loop as a ring of two braided strands, which is read clockwise from the top.
import math { pi, tau }
import ./picture { Picture, Strand }
import ./separation { Percent }

const radius = 212.0
const threads_in_strand = 5
const points_in_thread = 480
const widest_twist = 50.0
const narrowest_twist = 8.0
const bead_size = 13.0

// `lit` is the step of the loop that's being heard. The children go in the middle of the ring, and
// `below` is for `FromTheTop`.
pub view Ring(picture: Picture, lit: Int?, children: view(), below: view()) {
  live description = if picture.openness == 0 {
    "A braid of {2 * picture.tune.lifts.size} beads that all look alike"
  } else {
    "The tune and its decoys, {picture.openness}% unwoven"
  }

  <div class="ring" style.--openness="{picture.openness}%">
    <svg viewBox="-350 -335 700 670" role="img" aria-label={@description}>
      <g class="decoys">
        <Loop strand={picture.decoys} first_step={1} openness={picture.openness} lit={lit}/>
      </g>
      <g class="tune">
        <Loop strand={picture.tune} first_step={0} openness={picture.openness} lit={lit}/>
      </g>
    </svg>
    <div class="hub">children()</div>
    below()
  </div>
}

// Its room is kept until it's offered, so that the big button doesn't move then.
pub view FromTheTop(is_offered: Bool = true, ...button) {
  <div class="from-the-top">
    if is_offered {
      <button type="button" class="small" ...>"From the top"</button>
    }
  </div>
}

view Loop(strand: Strand, first_step: Int, openness: Percent, lit: Int?) {
  live twist = widest_twist + (narrowest_twist - widest_twist) * F64(openness) / 100.0
  live threads = List.filled_by(
    threads_in_strand,
    at => thread_path(strand, first_step, @twist * F64(at + 1) / F64(threads_in_strand)),
  )

  for at, thread in @threads key at { <path class="thread" d={thread}/> }
  for at, lift in strand.lifts key at {
    step = first_step + 2 * at
    (x, y) = place(strand, F64(step), F64(lift))
    <g transform="translate({x.to_fixed(1)} {y.to_fixed(1)}) rotate(45)">
      <rect
        class="bead"
        class.lit={lit == step}
        x={-bead_size / 2.0}
        y={-bead_size / 2.0}
        width={bead_size}
        height={bead_size}
        rx={bead_size / 2.0 * F64(100 - strand.pointedness) / 100.0}
      />
    </g>
  }
}

// Finds the point that's some steps round the ring, and lifted away from its center.
fn place(strand: Strand, steps: F64, lift: F64) -> (F64, F64) {
  angle = pi * steps / F64(strand.lifts.size)
  (F64(strand.shift) + (radius + lift) * angle.sin(), -(radius + lift) * angle.cos())
}

// A thread eases from each bead to the next, and swings out and in by `twist` on the way.
fn thread_path(strand: Strand, first_step: Int, twist: F64) -> Text {
  points_a_bead = points_in_thread / strand.lifts.size + 4
  var path = "M"
  for at, lift in strand.lifts {
    rise = F64(strand.lifts[(at + 1) % strand.lifts.size] - lift)
    for point in 0..points_a_bead {
      along = F64(point) / F64(points_a_bead)
      height = F64(lift) + rise * (1.0 - (pi * along).cos()) / 2.0 + twist * (tau * along).sin()
      (x, y) = place(strand, F64(first_step + 2 * at) + 2.0 * along, height)
      path.add(" {x.to_fixed(1)} {y.to_fixed(1)}")
    }
  }

  path + " Z"
}

// The stroke models: the eighteen shapes from which the 28 letters are made, as each stands alone
// in a plain Naskh hand. A path is that of the nib's middle, in dots, with y = 0 on the baseline.
import ./shapes { Shape, part }

const alif_stem = part(
  "stem",
  [:height, :lean],
  "Pull straight down to the line, drifting a hair to the right.",
  "M0 -5 C0.15 -3.5 0.3 -1.6 0.25 0",
)

pub const alif = Shape { strokes: [[alif_stem]], seat: "stem" }

const ba_tooth = part(
  "tooth",
  [:height],
  "Start on the right, with a short pull down.",
  "M5.7 -2.2 C5.9 -1.75 6.05 -1.2 6 -0.7",
)

pub const long_dish = part(
  "dish",
  [:width],
  "Sweep left along the line, and turn up at the end.",
  "M6 -0.7 C5.2 -0.2 3.5 0 2.1 0 C0.8 0 0 -0.3 0 -1 C0 -1.3 0.1 -1.6 0.25 -1.9",
)

pub const ba = Shape { strokes: [[ba_tooth, long_dish]], seat: "dish" }

const jim_brow = part(
  "brow",
  [:width],
  "Start on the left, and glide to the right.",
  "M0.2 -1.4 C0.5 -1.9 1 -2 1.7 -1.85 C2.6 -1.65 3.4 -1.45 4.2 -1.5",
)

const jim_bowl = part(
  "bowl",
  [:depth, :width],
  "Turn back, swing far below the line, and finish to the right.",
  "M4.2 -1.5 C2.2 -1.2 0 -0.1 0 1.7 C0 3 1.2 3.5 2.5 3.5 C3.5 3.5 4.3 3.3 5 2.9",
)

pub const jim = Shape { strokes: [[jim_brow, jim_bowl]], seat: "bowl" }

const dal_back =
  part("back", [:height], "Slope down to the right.", "M1.4 -3 C2 -2.3 2.6 -1.4 2.5 -0.5")

pub const dal_foot = part(
  "foot",
  [:width],
  "Turn left, and settle on the line.",
  "M2.5 -0.5 C2 -0.15 1.3 0 0.7 0 C0.25 0 0 -0.15 0 -0.55",
)

pub const dal = Shape { strokes: [[dal_back, dal_foot]], seat: "foot" }

const ra_curve = part(
  "curve",
  [:height, :width],
  "Start above the line, and slide down through it to the left.",
  "M2.45 -1.5 C2.8 -1 3 -0.5 3 0 C3 0.9 2.1 2 1.3 2 C0.9 2 0.4 1.9 0 1.75",
)

pub const ra = Shape { strokes: [[ra_curve]], seat: "curve" }

const sin_teeth = part(
  "row of teeth",
  [:width],
  "From the right, make two small cups on the line.",
  "M6.4 -1.5 C6.55 -1.15 6.65 -0.9 6.65 -0.65 C6.65 -0.2 6.3 0 5.9 0 C5.4 0 5.1 -0.3 5.15 -1.1"
    + " C5 -0.3 4.7 0 4.2 0 C3.7 0 3.4 -0.45 3.15 -1",
)

pub const hanging_bowl = part(
  "bowl",
  [:depth, :width],
  "Drop below the line, round the bowl, and rise to the line again.",
  "M3.15 -1 C3.4 -0.5 3.5 0 3.5 0.5 C3.5 1.5 2.5 2 1.5 2 C0.5 2 0 1.6 0 0.8 C0 0.4 0.1 0 0.3 -0.4",
)

pub const sin = Shape { strokes: [[sin_teeth, hanging_bowl]], seat: "row of teeth" }

pub const sad_loop = part(
  "loop",
  [:height, :width],
  "Climb to the right, curl back along the line, and lift into a tooth.",
  "M3.9 -0.1 C4.7 -1.2 5.5 -2 6.2 -2 C6.8 -2 7.15 -1.55 7.15 -1.1 C7.15 -0.3 5.6 0 4.4 0"
    + " C3.7 0 3.4 -0.45 3.15 -1",
)

pub const sad = Shape { strokes: [[sad_loop, hanging_bowl]], seat: "loop" }

pub const tah_loop = part(
  "loop",
  [:height, :width],
  "Climb to the right, and curl back along the line, past your start.",
  "M1.1 -0.1 C1.9 -1.2 2.8 -2 3.5 -2 C4.1 -2 4.5 -1.55 4.5 -1.1 C4.5 -0.3 2.8 0 1.5 0"
    + " C1 0 0.5 -0.05 0 -0.2",
)

pub const tah_stem = part(
  "stem",
  [:height, :lean],
  "Lift the pen, and bring the stem down onto the loop.",
  "M1.55 -5 C1.7 -3.8 1.85 -2.3 1.8 -1",
)

pub const tah = Shape { strokes: [[tah_loop], [tah_stem]], seat: "loop" }

const ayn_head = part(
  "head",
  [:height, :width],
  "From the right, draw a small crescent that opens to the right.",
  "M2.5 -2.65 C2.2 -2.9 1.9 -3 1.55 -3 C0.9 -3 0.4 -2.4 0.4 -1.9 C0.4 -1.3 1 -1 1.6 -1"
    + " C2 -1 2.5 -1.25 2.9 -1.5",
)

const ayn_bowl = part(
  "bowl",
  [:depth, :width],
  "Turn back, swing far below the line, and finish to the right.",
  "M2.9 -1.5 C1.3 -0.8 0 0.3 0 1.7 C0 3 1.1 3.5 2.3 3.5 C3.2 3.5 3.9 3.3 4.5 2.9",
)

pub const ayn = Shape { strokes: [[ayn_head, ayn_bowl]], seat: "bowl" }

pub const fa_head = part(
  "head",
  [:height],
  "Start under the head, circle it clockwise, and come down the neck.",
  "M5.9 -1.75 C5.6 -1.55 5.3 -1.5 5 -1.5 C4.6 -1.5 4.4 -1.7 4.4 -2.05 C4.4 -2.6 4.75 -3.2 5.2 -3.2"
    + " C5.8 -3.2 6.1 -1.8 6 -0.7",
)

pub const fa = Shape { strokes: [[fa_head, long_dish]], seat: "dish" }

const round_head = part(
  "head",
  [:height],
  "Start under the head, and circle it clockwise.",
  "M3.9 -0.25 C3.6 -0.05 3.3 0 3 0 C2.55 0 2.3 -0.25 2.3 -0.65 C2.3 -1.3 2.7 -2 3.15 -2"
    + " C3.7 -2 4 -0.9 4 0",
)

pub const qaf_bowl = part(
  "bowl",
  [:depth, :width],
  "Carry on below the line, and round a wide bowl.",
  "M4 0 C4 1.3 2.8 2 1.7 2 C0.6 2 0 1.5 0 0.7 C0 0.3 0.1 -0.1 0.3 -0.5",
)

pub const qaf = Shape { strokes: [[round_head, qaf_bowl]], seat: "bowl" }

pub const kaf_stem = part(
  "stem",
  [:height, :lean],
  "Pull down as for alif, stopping just short of the line.",
  "M4.75 -5.2 C4.9 -3.8 5.05 -2.1 5 -0.7",
)

pub const kaf_dish = part(
  "dish",
  [:width],
  "Sweep left along the line, and turn up at the end.",
  "M5 -0.7 C4.3 -0.2 3 0 1.9 0 C0.7 0 0 -0.25 0 -0.85 C0 -1.1 0.1 -1.35 0.2 -1.6",
)

pub const kaf_sign = part(
  "small kaf",
  [:height],
  "Lift the pen, and write a small zigzag over the dish, from the top.",
  "M3.1 -4.1 C2.4 -3.95 1.8 -3.4 2.1 -3.2 C2.4 -3.05 3.1 -3.1 3 -2.7 C2.9 -2.4 2.2 -2.2 1.7 -2.1",
)

pub const kaf = Shape { strokes: [[kaf_stem, kaf_dish], [kaf_sign]], seat: "dish" }

pub const lam_stem = part(
  "stem",
  [:height, :lean],
  "Pull down to the line, as for alif.",
  "M3.25 -5 C3.35 -3.4 3.5 -1.5 3.5 0",
)

pub const lam_bowl = part(
  "bowl",
  [:depth, :width],
  "Carry on below the line, and round the bowl to the left.",
  "M3.5 0 C3.5 1 2.5 1.5 1.5 1.5 C0.5 1.5 0 1.1 0 0.5 C0 0.15 0.1 -0.2 0.25 -0.5",
)

pub const lam = Shape { strokes: [[lam_stem, lam_bowl]], seat: "bowl" }

const mim_head = part(
  "head",
  [:width],
  "Arch over to the right, and come back to the left along the line.",
  "M0.6 -0.8 C0.85 -1.45 1.2 -1.8 1.55 -1.8 C2.05 -1.8 2.4 -0.9 2.5 -0.1 C1.7 -0.4 0.2 -0.6 0 0.1",
)

const mim_tail = part(
  "tail",
  [:height, :lean],
  "Let the tail fall straight down.",
  "M0 0.1 C-0.05 1.2 0.4 2.7 0.5 4.1",
)

pub const mim = Shape { strokes: [[mim_head, mim_tail]], seat: "head" }

const nun_bowl = part(
  "bowl",
  [:depth, :width],
  "Start on the right above the line, round a deep cup, and rise again.",
  "M3.1 -1.5 C3.35 -1 3.5 -0.5 3.5 0 C3.5 1 2.5 1.5 1.5 1.5 C0.5 1.5 0 1.1 0 0.3"
    + " C0 -0.1 0.1 -0.5 0.3 -0.9",
)

pub const nun = Shape { strokes: [[nun_bowl]], seat: "bowl" }

const ha_loop = part(
  "loop",
  [:height, :width],
  "From the top, go round clockwise, touch the line, and close the drop.",
  "M0.65 -2.5 C1.4 -2 2 -1.5 2 -0.9 C2 -0.3 1.4 0 0.9 0 C0.3 0 0 -0.3 0 -0.75 C0 -1.25 0.5 -1.85 1 -2.2",
)

pub const ha = Shape { strokes: [[ha_loop]], seat: "loop" }

pub const waw_tail = part(
  "tail",
  [:height, :width],
  "Slide below the line, and away to the left.",
  "M4 0 C4 0.9 3.1 2 2.3 2 C1.9 2 1.4 1.9 1 1.75",
)

pub const waw = Shape { strokes: [[round_head, waw_tail]], seat: "head" }

const ya_neck = part(
  "neck",
  [:height],
  "From the upper right, curve left and then back, like a swan's neck.",
  "M4.5 -1.8 C4 -2.25 3.3 -1.9 2.8 -1.3 C2.4 -0.8 2.2 -0.25 2.8 -0.1 C3.3 0.05 4 0.05 4 0.5",
)

const ya_bowl = part(
  "bowl",
  [:depth, :width],
  "Round a wide bowl below the line, and rise on the left.",
  "M4 0.5 C4 1.3 2.7 2 1.6 2 C0.5 2 0 1.5 0 0.8 C0 0.35 0.1 -0.1 0.35 -0.5",
)

pub const ya = Shape { strokes: [[ya_neck, ya_bowl]], seat: "bowl" }
